/* A comparison adds two columns. Below this width the rows are cards, which have room for them. */
@container (width > 48rem) {
  .in-pane :global(:is(th, td):not(:first-child)) { padding-inline: 0.55rem }
}

.other-run { display: flex; flex-wrap: wrap; align-items: baseline; gap: 0 0.5rem }
button.row-link { text-decoration: underline; text-underline-offset: 0.2em }

@media (forced-colors: active) {
  button.row-link[aria-current=true] { forced-color-adjust: none; background: Highlight; color: HighlightText }
}
