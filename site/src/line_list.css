.lines :global(td), .lines :global(th) { padding-inline: .4rem }
