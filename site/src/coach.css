.coach { display: flex; align-items: center; gap: 0.6rem; min-height: 2.5rem; padding-inline: 0.3rem; scroll-margin-bottom: 0.4rem }
[role="status"] { position: relative; flex: 1 }
p { margin: 0; font-size: 0.92rem; line-height: 1.3 }
.hint { font-weight: 600; color: var(--lamp) }
.trouble { font-weight: 600; color: #ff9a90 }
button { flex: none }

/* It looks as the remark does in the transcript. */
blockquote {
  margin: 0.3rem 0 0;
  padding: 0.2rem 0.5rem;
  border: 1.5px solid var(--cited-edge);
  border-radius: 5px;
  background: var(--cited);
  color: var(--ink);
  font: 0.78rem/1.3 var(--font-typed);
}

/* The coach's height here counts in --rest-of-desk-height, in app.css. */
@media (max-width: 56rem) {
  .coach { min-height: 2.1rem }
  p { font-size: 0.78rem }
}

/* These windows have room for the remark itself, under a pinned chart or beside the whole desk.
   So the quote is only for a screen reader. The sizes have to match app.css, which pins the desk
   from 40rem high, and gives .studio a min-height of 36rem. */
@media (min-height: 40rem), (width > 56rem) and (min-height: 36rem) {
  blockquote { position: absolute; top: 0; width: 1px; height: 1px; padding: 0; overflow: hidden; clip-path: inset(50%); white-space: nowrap }
}

@media (forced-colors: active) {
  .trouble { text-decoration: underline }
  blockquote { border: 3px dashed Highlight }
}
