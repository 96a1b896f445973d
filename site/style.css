@import "stet/look";

@palette { color: #e9b65f; gray: neutral }

:root {
  color-scheme: dark;

  --night: #0c0e17;
  --panel: #161a29;
  --rule: #2a3047;
  --ink: #f1ece1;
  --faint: #a0a6bd;
  --gold: #f5c26b;
  --serif: "Iowan Old Style", "Palatino Linotype", Palatino, Georgia, "Liberation Serif", serif;

  --font-heading: var(--serif);
  --font-size: 14px;
  --radius: 8px;
}

/* The page is always dark, and the look's grays lean to the blue of the paper. */
.dark {
  --background: var(--night);
  --foreground: var(--ink);
  --card: var(--panel);
  --popover: var(--panel);
  --secondary: #282e46;
  --accent: #343b58;
  --muted: #20253a;
  --border: var(--rule);
  --muted-foreground: var(--faint);
}

html, body { background: var(--night); }
