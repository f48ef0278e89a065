.stars { color: #4b605d; font-size: 0.85rem; letter-spacing: 0.1em }
.earned { color: #f3c75a }

/* Stars are all one color here, so those that aren't won are hollow. */
@media (forced-colors: active) {
  .stars, .earned { color: inherit; font-size: 1rem }
  .stars span:not(.earned) { position: relative; visibility: hidden }
  .stars span:not(.earned)::before { content: "☆"; position: absolute; visibility: visible }
}
