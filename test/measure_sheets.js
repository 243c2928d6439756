// For each sheet on the page, finds how bright its stitches and cords are, and where its words lie in
// each of `settings.fonts`. stitches_and_words_are_legible.py has a browser run this.
const linear = level => ((level / 255 + 0.055) / 1.055) ** 2.4;

const gray = (data, at) => 0.2126 * linear(data[at]) + 0.7152 * linear(data[at + 1]) + 0.0722 * linear(data[at + 2]);
const median = values => values.sort((a, b) => a - b)[values.length >> 1];
const outline = (shape, count) => Array.from({ length: count }, (_, at) =>
  DOMPoint.fromPoint(shape.getPointAtLength(shape.getTotalLength() * at / count)));

// Returns the median brightness in the middle of a stitch's square, which ignores thin outlines.
function brightness(paper, stitch) {
  const [from, to] = [28, 72].map(inset =>
    new DOMPoint(stitch.x.baseVal.value + inset, stitch.y.baseVal.value + inset)
      .matrixTransform(stitch.parentNode.getScreenCTM()));
  const { data } = paper.getImageData(from.x, from.y, to.x - from.x, to.y - from.y);
  const grays = [];
  for (let at = 0; at < data.length; at += 4) grays.push(gray(data, at));
  return median(grays);
}

// Returns points around a knit, a purl or the chart's dot, in its own square.
function edge_of(sheet, name) {
  if (name == "#knit") return outline(sheet.querySelector("#leg path"), 30).flatMap(it => [it, new DOMPoint(100 - it.x, it.y)]);
  const shape = sheet.querySelector(`${name} path[fill^="#"], ${name} circle`);
  return shape ? outline(shape, 40) : [];
}

// Returns how bright a cable's cord is, how many stitches it goes around, and how many it touches.
function measure_cord(paper, sheet, cable) {
  const strands = [...cable.querySelectorAll("path")], box = cable.getBoundingClientRect();
  const to_page = cable.getScreenCTM(), from_page = to_page.inverse();
  const middle = outline(strands[0], 60).map(point => point.matrixTransform(to_page));
  const inside = [], touched = [];
  for (const stitch of sheet.querySelectorAll("use[x][y]")) {
    const place = stitch.parentNode.getScreenCTM().translate(stitch.x.baseVal.value, stitch.y.baseVal.value);
    const { x, y } = new DOMPoint(50, 50).matrixTransform(place);
    if (x < box.left || x > box.right || y < box.top || y > box.bottom) continue;
    inside.push(stitch);
    const edge = edge_of(sheet, stitch.getAttribute("href")).map(it => it.matrixTransform(from_page.multiply(place)));
    if (edge.some(point => strands.some(strand => strand.isPointInStroke(point)))) touched.push(stitch);
  }
  return [median(middle.map(it => gray(paper.getImageData(it.x, it.y, 1, 1).data, 0))), inside.length, touched.length];
}

// Returns each line of text with its box, when the sheet is set in this font.
function boxes_in(sheet, font) {
  sheet.style.fontFamily = font;
  return [...sheet.querySelectorAll("text")].map(text => {
    const box = text.getBoundingClientRect();
    const spare = box.height / 8;  // A line's box is taller than its letters.
    return [text.textContent, box.left, box.top + spare, box.right, box.bottom - spare];
  });
}

// The picture gives the pixels, and a live copy of the same size says where things are.
function measure(picture) {
  const paper = new OffscreenCanvas(2100, 2970).getContext("2d", { willReadFrequently: true });
  paper.drawImage(picture, 0, 0, 2100, 2970);
  const live = document.getElementById("live");
  live.innerHTML = picture.dataset.source;
  live.firstElementChild.style = "position: fixed; left: 0; top: 0; width: 2100px; height: 2970px";
  const all = name => [...live.querySelectorAll(`use[x][href^="#${name}"]`)].map(it => brightness(paper, it));
  const words = settings.fonts.map(font => boxes_in(live.firstElementChild, font));
  const cords = [...live.querySelectorAll(".cable")].map(cable => measure_cord(paper, live, cable));
  return { knits: all("knit"), purls: all("purl"), cords, words };
}

onload = () => { document.body.textContent = JSON.stringify([...document.images].map(measure)) };
