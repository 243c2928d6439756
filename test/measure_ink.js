// The pictures on the page come in pairs: a sheet's dedication alone, and then all the rest of that
// sheet. For each pair, this finds the box around the dedication, and any other ink that's within
// `settings.clearance` of it. dedication_touches_nothing.py has a browser run this.
const paper = new OffscreenCanvas(2100, 700).getContext("2d", { willReadFrequently: true });

// Returns the box around all that isn't white in this part of a picture, or null.
function ink_in(picture, left, top, right, bottom) {
  paper.fillStyle = "#fff";
  paper.fillRect(0, 0, 2100, 700);
  paper.drawImage(picture, 0, 0, 2100, 2970);
  const { data, width } = paper.getImageData(left, top, right - left, bottom - top);
  let box = null;
  for (let at = 0; at < data.length / 4; at++) {
    if (Math.min(data[4 * at], data[4 * at + 1], data[4 * at + 2]) > 250) continue;
    const x = left + at % width, y = top + Math.floor(at / width);
    box = box ? [Math.min(box[0], x), box[1], Math.max(box[2], x + 1), y + 1] : [x, y, x + 1, y + 1];
  }
  return box;
}

onload = () => {
  const found = [];
  for (let at = 0; at < document.images.length; at += 2) {
    const box = ink_in(document.images[at], 0, 0, 2100, 700);
    const around = box.map((edge, side) => edge + (side < 2 ? -settings.clearance : settings.clearance));
    found.push([box, ink_in(document.images[at + 1], ...around)]);
  }
  document.body.textContent = JSON.stringify(found);
};
