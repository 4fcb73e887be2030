.alert { margin-bottom: 1.25rem; font: 600 1.12rem/1.35 var(--font-heading); }
