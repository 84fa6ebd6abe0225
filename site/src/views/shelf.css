.shelf { min-width: 0; max-width: 100%; }
.name { max-width: 14rem; overflow: hidden; text-overflow: ellipsis; white-space: nowrap; }

/* On the narrowest phones, the mountain gives its room to the name. */
@media (max-width: 359px) { .shelf > :global(:first-child) { display: none; } }
