form { gap: .75rem }
.picker { display: grid; gap: .375rem }
.picker :global(input) { width: 100% }
