// forced_colors.py runs this in the page, to measure contrast in pictures of the window.

// A software GPU is slow, and only the panels are looked at.
GPURenderPassEncoder.prototype.draw = GPURenderPassEncoder.prototype.drawIndexed = () => {};

const all = selector => [...document.querySelectorAll(selector)];
const readingCount = () => all(".graph .world")[0].getAttribute("d").split(" ").length;
const pictures = {};

async function frames(count) {
  while (count--) await new Promise(requestAnimationFrame);
}

// Waits for any colors that are fading to arrive.
async function settle() {
  await frames(2);
  await Promise.allSettled(document.getAnimations().map(one => one.finished));
}

async function keepPicture(name, png) {
  const image = await createImageBitmap(new Blob([Uint8Array.from(atob(png), c => c.charCodeAt(0))]));
  pictures[name] = new OffscreenCanvas(image.width, image.height).getContext("2d", { willReadFrequently: true });
  pictures[name].drawImage(image, 0, 0);
}

// Each pixel's luminance in a box, plus 0.05, so that the ratio of two is their contrast in WCAG.
function lights(name, box, margin) {
  const { data } = pictures[name].getImageData(box.x - margin, box.y - margin, box.width + 2 * margin, box.height + 2 * margin);
  const linear = at => (data[at] <= 10 ? data[at] / 3294 : ((data[at] / 255 + 0.055) / 1.055) ** 2.4);
  return Array.from({ length: data.length / 4 }, (_, k) => 0.2126 * linear(k * 4) + 0.7152 * linear(k * 4 + 1) + 0.0722 * linear(k * 4 + 2) + 0.05);
}

// How many of an element's pixels plainly differ between the two pictures.
function changedPixels(element) {
  const [before, after] = ["page", "changed"].map(name => lights(name, element.getBoundingClientRect(), 2));
  return before.filter((light, k) => Math.max(light / after[k], after[k] / light) >= 3).length;
}

function faintWords(selector) {
  const words = all(selector).flatMap(one => [...one.childNodes]).filter(node => node.nodeType == Node.TEXT_NODE && node.data.trim());
  return words.flatMap(node => {
    const range = new Range();
    range.selectNode(node);
    const seen = lights("page", range.getBoundingClientRect(), 0).sort((a, b) => a - b);
    return seen.at(-1) / seen[0] < 4.5 ? [`can't read "${node.data}"`] : [];
  });
}

function hide(selector, isHidden) {
  for (const one of all(selector)) one.style.visibility = isHidden ? "hidden" : "";
}

// A shape has to show along a fifth of its length, since it may be dotted. An empty band has none.
function faintShapes(selector) {
  if (!all(selector).length) return [`there's no ${selector}`];
  const isFaint = one => {
    const { width, height } = one.getBoundingClientRect();
    return one.style.height != "0rem" && changedPixels(one) < Math.max(width, height) / 5;
  };
  return all(selector).some(isFaint) ? [`can't see ${selector}`] : [];
}

async function choose(isChosen) {
  for (const one of all(".was-chosen")) one.ariaPressed = isChosen;
  await settle();
}

// A choice has to change much more of its button than the letters.
function faintChoices() {
  return all(".was-chosen").filter(one => changedPixels(one) < (one.offsetWidth * one.offsetHeight) / 3).map(one => `can't tell that "${one.textContent}" is chosen`);
}
