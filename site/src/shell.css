/* On a tablet, the bar has no room for a forester's six links and these too. */
@media screen and (48rem < width < 68rem) {
  nav :global(svg), .account-name { display: none }
  nav a { padding-inline: .3rem }
}
