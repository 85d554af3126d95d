/* The blank button is hidden, and so is the hint about its key. */
:global(.toast > button:empty), :global(.toast:has(> button:empty) > kbd) { display: none }

/* The message waits while a dialog is open. */
:global(dialog .toast:has(> button:empty)) { display: none }

.has-message { padding-bottom: 8rem }
