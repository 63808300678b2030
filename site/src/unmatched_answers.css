.unmatched { --gap: 0.5rem; flex: none; margin: 0; padding: 1rem; scroll-margin-top: 5rem }
.unmatched h2 { font-size: 1.05rem }
.rows.all { max-height: 64rem }
.rows :global(.wrap) { overflow-wrap: anywhere }

/* On a narrow screen the section follows the list, which may be long, so a link leads to it. */
.jump { order: -1 }
@media (width > 56rem) {
  .unmatched { width: 22rem }
  .jump { display: none }
}
