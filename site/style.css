@import "stet/look";

@palette { color: #f0cf8a; gray: cool }

/* It's always night here, whatever the device prefers. */
:root.dark {
  color-scheme: dark;
  --background: #080b1c;
  --foreground: #ecebf5;
  --muted-foreground: #9ea5c8;
  --card: #10152e;
  --popover: #161c3a;
  --muted: #1a2144;
  --secondary: #1a2144;
  --input: #727db8;
  --accent: #232b55;
  --border: #262e58;
  --primary: #f0cf8a;
  --primary-foreground: #1c1606;
  --starlight: #fff4d6;
  --radius: 10px;
  --font-size: 14px;
  --font-heading: "Iowan Old Style", "Palatino Linotype", Palatino, Georgia, serif;
}

body {
  background: radial-gradient(ellipse at 25% 50%, #111838, var(--background) 65%) fixed;
}
