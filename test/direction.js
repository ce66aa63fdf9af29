// Runs in Chromium for direction.py. It takes each scene's steps, and reads the letters back in the
// order in which they're drawn.
const frame = document.querySelector("iframe");
const find = (selector) => frame.contentDocument?.querySelector(selector);

async function until(question) {
  for (let tries = 0; tries < 600; tries++) {
    if (question()) return question();
    await new Promise((resolve) => setTimeout(resolve, 50));
  }
  throw new Error(`Gave up on ${question}`);
}

function drawn(element) {
  const letters = [];
  const walker = element.ownerDocument.createTreeWalker(element, NodeFilter.SHOW_TEXT);
  for (let node; (node = walker.nextNode()); ) {
    for (let at = 0; at < node.length; at++) {
      const range = element.ownerDocument.createRange();
      range.setStart(node, at);
      range.setEnd(node, at + 1);
      const { left, bottom, width } = range.getBoundingClientRect();
      if (width > 0.5) letters.push({ text: node.data[at], left, bottom });
    }
  }

  // Letters that are over 8 pixels apart in height are on different lines.
  letters.sort((a, b) => (Math.abs(a.bottom - b.bottom) > 8 ? a.bottom - b.bottom : a.left - b.left));
  return letters.map((letter) => letter.text).join("");
}

async function readBack({ people, steps }) {
  localStorage.setItem("family", JSON.stringify({ people }));
  await new Promise((resolve) => ((frame.onload = resolve), (frame.src = "/")));
  const found = [];
  for (const [press, read] of steps) {
    if (press) (await until(() => find(press))).click();
    await new Promise((resolve) => requestAnimationFrame(() => requestAnimationFrame(resolve)));
    found.push(drawn(await until(() => find(read))));
  }
  return found;
}

const answers = [];
try {
  for (const scene of await (await fetch("/scenes")).json()) answers.push(...(await readBack(scene)));
} catch (error) {
  answers.push(`${error}`);
}
await fetch("/answers", { method: "POST", body: JSON.stringify(answers) });
