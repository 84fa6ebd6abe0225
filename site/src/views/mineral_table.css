.minerals :global(:is(th, td)) { padding-inline: 0.4rem; }
