// Runs in the page, and judges what can be seen.

// WCAG's least contrasts, for words and for the parts of a control.
const forWords = 4.5, forShapes = 3;

// What's behind a dialog is dimmed, and doesn't count.
function shown(selector) {
  const top = document.querySelector("dialog[open]") ?? document;
  return [...top.querySelectorAll(selector)].filter(it => it.checkVisibility());
}

async function settle() {
  for (const tab of shown("[aria-selected=true]")) tab.scrollIntoView({ block: "nearest", inline: "center" });
  for (const _ of [1, 2]) await new Promise(requestAnimationFrame);
  for (const animation of document.getAnimations()) animation.finish();
}

// A window this tall has nothing to scroll to.
function heightOfAll() {
  const dialog = document.querySelector("dialog[open]");
  return Math.max(document.documentElement.scrollHeight, 200 + (dialog?.scrollHeight ?? 0));
}

// What can't be made out in the pixels of a screenshot.
async function faultsIn(png, musts) {
  const bytes = Uint8Array.from(atob(png), it => it.charCodeAt(0));
  const image = await createImageBitmap(new Blob([bytes]));
  const canvas = new OffscreenCanvas(image.width, image.height).getContext("2d");
  canvas.drawImage(image, 0, 0);
  const { data } = canvas.getImageData(0, 0, image.width, image.height);

  const linear = value => value <= 0.04045 ? value / 12.92 : ((value + 0.055) / 1.055) ** 2.4;
  const light = (x, y) => [0.2126, 0.7152, 0.0722].reduce((sum, weight, channel) =>
    sum + weight * linear(data[4 * (Math.floor(y) * image.width + Math.floor(x)) + channel] / 255), 0);
  const lights = (left, top, right, bottom) => {
    const all = [];
    for (let y = top; y < bottom; y++) for (let x = left; x < right; x++) all.push(light(x, y));
    return all.sort((a, b) => a - b);
  };
  const contrast = all => (Math.max(...all) + 0.05) / (Math.min(...all) + 0.05);
  const ends = sorted => [sorted[0], sorted.at(-1)];

  const faults = [];
  const expect = (seen, least, what) => {
    if (!(contrast(seen) >= least)) faults.push(`${what} has a contrast of ${contrast(seen).toFixed(1)}`);
  };

  for (const selector of musts) {
    if (shown(selector).length == 0) faults.push(`nothing matches ${selector}`);
  }

  // Only the middle of a line is read, so that the edge of a box can't pass for its letters.
  for (const element of shown(":not(svg *, .sr-only)")) {
    for (const text of element.childNodes) {
      if (text.nodeType != Node.TEXT_NODE || !/\p{L}|\p{N}/u.test(text.data)) continue;
      const range = new Range();
      range.selectNode(text);
      const line = [...range.getClientRects()].sort((a, b) => b.width - a.width)[0];
      if (line.left < 0 || line.right > image.width) continue; // It's along a row that scrolls sideways.
      const margin = line.height / 4;
      const seen = lights(line.left + 1, line.top + margin, line.right - 1, line.bottom - margin);
      expect(ends(seen), element.matches(":disabled") ? forShapes : forWords, `"${text.data}"`);
    }
  }

  for (const input of shown("[type=range]")) {
    const box = input.getBoundingClientRect(), middle = box.top + box.height / 2;
    const share = (input.value - input.min) / (input.max - input.min);
    const thumb = box.left + 8 + share * (box.width - 16);
    const track = box.left + box.width * (share < 0.5 ? 0.8 : 0.2);
    expect(ends(lights(track, box.top, track + 1, box.bottom)), forShapes, `${input.ariaLabel}: the track`);
    expect([light(thumb + 3, middle - 4), light(track, middle - 4)], forShapes, `${input.ariaLabel}: the thumb`);
  }

  // A bar's tip is set against the middle of its track's other half, which is empty.
  for (const bar of shown(".bar")) {
    const box = bar.getBoundingClientRect(), track = bar.parentElement.getBoundingClientRect();
    const [tip, share] = bar.style.left == "50%" ? [box.right - 1, 0.25] : [box.left + 1, 0.75];
    const seen = [tip, track.left + track.width * share].map(x => light(x, box.top + box.height / 2));
    if (box.width > 0) expect(seen, forShapes, `the bar for "${bar.closest("dd").textContent}"`);
  }

  // What's chosen or taken stands out from the page, by its filling or by a thick edge.
  const page = light(0, 0);
  for (const element of shown("[aria-pressed=true], [aria-selected=true], .chosen, .taken strong, .past")) {
    const box = element.getBoundingClientRect();
    const filling = lights(box.left + 2, box.top + 2, box.right - 2, box.bottom - 2);
    const edge = lights(box.left - 4, box.top + box.height / 2, box.left + 4, box.top + box.height / 2 + 1);
    const stands = it => contrast([it, page]) >= forShapes;
    if (filling.filter(stands).length > filling.length / 2 || edge.filter(stands).length >= 3) continue;
    faults.push(`"${element.textContent.slice(0, 20)}" (${element.className}) doesn't look chosen`);
  }

  return faults;
}

// Each word or number that's drawn to the left of the one before it on its line.
function wordsOutOfOrder() {
  const faults = [];
  const texts = document.createTreeWalker(document.querySelector("dialog[open]") ?? document.body, NodeFilter.SHOW_TEXT);
  let last = null;
  while (texts.nextNode()) {
    let block = texts.currentNode.parentElement;
    if (!block.checkVisibility() || block.closest("svg")) continue;
    while (getComputedStyle(block).display == "inline") block = block.parentElement;
    for (const { 0: word, index } of texts.currentNode.data.matchAll(/[\p{L}\p{N}]+/gu)) {
      const range = new Range();
      range.setStart(texts.currentNode, index);
      range.setEnd(texts.currentNode, index + word.length);
      const box = range.getBoundingClientRect();
      const isOnSameLine = last?.block == block && box.top < last.box.top + last.box.height / 2;
      if (isOnSameLine && box.left < last.box.left) faults.push(`"${word}" is misplaced in "${block.textContent}"`);
      last = { block, box };
    }
  }

  return faults;
}
