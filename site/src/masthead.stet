// The page's title.

pub view Masthead() {
  <header>
    <div class="name">
      <svg viewBox="0 0 48 48" aria-hidden="true">
        <circle cx="24" cy="24" r="23"/>
        <path class="song-1" d="M9 16C24 16 24 33 39 33"/>
        <path class="song-2" d="M7 25H41"/>
        <path class="song-3" d="M9 33C24 33 24 16 39 16"/>
      </svg>
      <hgroup>
        <h1>"The " <em>"Missing"</em> " Music Charts"</h1>
        <p>"The charts are lost. Only the host's chatter survives."</p>
      </hgroup>
    </div>
  </header>
}
