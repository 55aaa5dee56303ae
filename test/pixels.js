// forced_colors.py runs this in the page, to measure contrast in pictures of the window.

// A software GPU is slow, and only the panels are looked at.
GPURenderPassEncoder.prototype.draw = GPURenderPassEncoder.prototype.drawIndexed = () => {};

const all = selector => [...document.querySelectorAll(selector)];
const readingCount = () => all(".graph .world")[0].getAttribute("d").split(" ").length;
const pictures = {};

async function frames(count) {
  while (count--) await new Promise(requestAnimationFrame);
}

// Waits for any colors that are fading to arrive.
async function settle() {
  await frames(2);
  await Promise.allSettled(document.getAnimations().map(one => one.finished));
}

async function keepPicture(name, png) {
  const image = await createImageBitmap(new Blob([Uint8Array.from(atob(png), c => c.charCodeAt(0))]));
  pictures[name] = new OffscreenCanvas(image.width, image.height).getContext("2d", { willReadFrequently: true });
  pictures[name].drawImage(image, 0, 0);
}

// Each pixel's luminance in a box, plus 0.05, so that the ratio of two is their contrast in WCAG.
function lights(name, box, margin) {
  const { data } = pictures[name].getImageData(box.x - margin, box.y - margin, box.width + 2 * margin, box.height + 2 * margin);
  const linear = at => (data[at] <= 10 ? data[at] / 3294 : ((data[at] / 255 + 0.055) / 1.055) ** 2.4);
  return Array.from({ length: data.length / 4 }, (_, k) => 0.2126 * linear(k * 4) + 0.7152 * linear(k * 4 + 1) + 0.0722 * linear(k * 4 + 2) + 0.05);
}

// How many of an element's pixels plainly differ between the two pictures.
function changedPixels(element) {
  const [before, after] = ["plain", "changed"].map(name => lights(name, element.getBoundingClientRect(), 2));
  return before.filter((light, k) => Math.max(light / after[k], after[k] / light) >= 3).length;
}

const isShown = one => one.checkVisibility() && !one.closest(":disabled, .sr-only, title");
const panelParts = () => all(".panel *").filter(isShown);

function faintWords() {
  const words = panelParts().flatMap(one => [...one.childNodes]).filter(node => node.nodeType == Node.TEXT_NODE && node.data.trim());
  return words.flatMap(node => {
    const range = new Range();
    range.selectNode(node);
    const seen = lights("plain", range.getBoundingClientRect(), 0).sort((a, b) => a - b);
    return seen.at(-1) / seen[0] < 4.5 ? [`can't read "${node.data}"`] : [];
  });
}

// A shape is any element that has a size and nothing in it. An icon counts as one shape.
function shapes() {
  const hasSize = one => one instanceof SVGElement || (one.offsetWidth > 0 && one.getBoundingClientRect().height > 0);
  return panelParts().filter(one => (one.matches("button svg") || one.matches(":not(button *):is(:empty, :has(> title:only-child))")) && hasSize(one));
}

const kindOf = one => [one.localName, ...one.classList].join(".");
const shapeKinds = () => [...new Set(shapes().map(kindOf))];

function showShapes(isWanted) {
  for (const one of shapes()) one.style.visibility = isWanted(kindOf(one)) ? "" : "hidden";
}

// A shape only has to show along a fifth of its length, since it may be dotted.
function faintShapes(kind) {
  return shapes().filter(one => kindOf(one) == kind).flatMap(one => {
    const { width, height } = one.getBoundingClientRect();
    return changedPixels(one) < Math.max(width, height) / 5 ? [`can't see ${kind} in ${kindOf(one.parentNode)}`] : [];
  });
}

let choices = [];

async function dropChoices() {
  choices = ["aria-pressed", "aria-expanded"].flatMap(state => all(`[${state}=true]`).map(button => ({ button, state })));
  for (const { button, state } of choices) button.setAttribute(state, false);
  await settle();
}

async function restoreChoices() {
  for (const { button, state } of choices) button.setAttribute(state, true);
  await settle();
}

// A choice has to change much more of its button than the letters.
function faintChoices() {
  return choices.flatMap(({ button }) => (changedPixels(button) < (button.offsetWidth * button.offsetHeight) / 3 ? [`can't tell that "${button.textContent}" is chosen`] : []));
}
