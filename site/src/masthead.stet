// The page's title, and the controls that choose a tape.
import icons { Icon }
import ./help { HelpButton }
import ./shelf { address_of }
import ./tapes { Show }

pub view Masthead() {
  <header>
    <div class="name">
      <svg viewBox="0 0 48 48" aria-hidden="true">
        <circle cx="24" cy="24" r="23"/>
        <path class="song-1" d="M9 16C24 16 24 33 39 33"/>
        <path class="song-2" d="M7 25H41"/>
        <path class="song-3" d="M9 33C24 33 24 16 39 16"/>
      </svg>
      <hgroup>
        <h1>"The " <em>"Missing"</em> " Music Charts"</h1>
        <p>"The charts are lost. Only the host's chatter survives."</p>
      </hgroup>
    </div>
    <div class="controls">
      <Tuner/>
      <HelpButton/>
    </div>
  </header>
}

view Tuner() {
  <nav aria-label="Tapes">
    <div class="dial">
      for show in Show.all {
        restored = shelf.restored_in(show)
        <a
          id={show.name}
          href={address_of(shelf.latest_in(show))}
          aria-current={if show == shelf.tape.show { "page" }}
        >
          <b>{show.title}</b>
          <small>
            {show.level}
            if restored > 0 { " · {restored} done" }
          </small>
        </a>
      }
      <span
        class="needle"
        style.left="{(2 * Int(shelf.tape.show) + 1) * 50 / Show.all.size}%"
      ></span>
    </div>
    <div class="counter">
      <a
        class="button ghost icon"
        aria-label="Previous tape"
        href={address_of(shelf.tape.along(-1))}
      >
        <Icon name={icons.chevron_left}/>
      </a>
      <span><small>"Tape "</small><b>{shelf.tape.number.zero_pad(3)}</b></span>
      <a class="button ghost icon" aria-label="Next tape" href={address_of(shelf.tape.along(1))}>
        <Icon name={icons.chevron_right}/>
      </a>
    </div>
  </nav>
}
