h2 { margin-bottom: 1rem }
form :global(fieldset) { display: grid; gap: 0.4rem; margin: 0; padding: 0; border: 0 }
form :global(legend) { margin-bottom: 0.4rem; padding: 0; font-size: inherit; font-weight: 500 }
.alert { overflow-wrap: anywhere }
