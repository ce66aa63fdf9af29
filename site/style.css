@import "stet/look";

@palette { color: #e8a92e; gray: warm }

/* It's always night on this railway, so that the windows can glow. */
:root {
  --night: #0d1128;
  --yard: #141a3a;
  --dim: #a4abd3;
  --gold: #ffd166;
  --lit: #b3afbd;
  --unlit: #11142b;
  --font-heading: "Iowan Old Style", "Palatino Linotype", Palatino, Georgia, "Liberation Serif", serif;
  --radius: 10px;
}

/* The root needs these too, since the window's backdrop and the table's rows are colored from it. */
:root:has(.dark), .dark {
  --background: var(--night);
  --foreground: #f3efe6;
  --card: var(--yard);
  --popover: #1c234b;
  --muted: #1c234b;
  --muted-foreground: var(--dim);
  --secondary: #313a72;
  --accent: #3a4483;
  --border: #2b3363;
  --input: #858ec2;
}

.livery-0 { --livery: #a8474f }
.livery-1 { --livery: #2f7d72 }
.livery-2 { --livery: #4a67b3 }
.livery-3 { --livery: #96623a }
.livery-4 { --livery: #7d55a3 }

.tone-0 { --tone: var(--gold) }
.tone-1 { --tone: #7cf0c5 }
.tone-2 { --tone: #ffa0c0 }
.tone-3 { --tone: #86d5ff }
.tone-4 { --tone: #d6f57a }

body { min-height: 100dvh; background: linear-gradient(#232a5e, var(--night) 34rem) no-repeat var(--night) }

main {
  display: grid;
  grid-template-columns: minmax(0, 1fr);
  gap: 16px;
  max-width: 1400px;
  margin-inline: auto;
  padding: 20px 16px 48px;
  background: none;
  isolation: isolate;
}

/* The look's shadow is black, and on top of its backdrop that would put out the night. */
dialog { box-shadow: 0 16px 48px #020418 }

h1 { font-size: clamp(1.6rem, 3vw, 2.2rem); font-weight: 600 }
h2 { font: 600 1.5rem var(--font-heading) }

@media (width < 700px) {
  main { gap: 12px; padding-top: 12px }
}
