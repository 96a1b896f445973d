@import "stet/look";

@palette { color: #e9b65f; gray: neutral }

:root {
  --night: #0c0e17;
  --paper: #11142180;
  --panel: #161a29;
  --rule: #2a3047;
  --ink: #f1ece1;
  --faint: #a0a6bd;
  --gold: #f5c26b;
  --serif: "Iowan Old Style", "Palatino Linotype", Palatino, Georgia, "Liberation Serif", serif;

  --background: var(--night);
  --foreground: var(--ink);
  --card: var(--panel);
  --popover: var(--panel);
  --border: var(--rule);
  --muted-foreground: var(--faint);
  --font-heading: var(--serif);
  --font-size: 14px;
  --radius: 8px;
}

body { background: var(--night); }
