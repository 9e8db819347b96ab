// Reads the text on each page of a PDF. It only knows the forms that Chromium writes.
import { inflateSync } from "node:zlib";

export function pageTexts(bytes) {
  const file = bytes.toString("latin1");
  const objects = new Map(all(file, /^(\d+) 0 obj\n(.*?)\nendobj$/gms));
  const stream = (id) => {
    const [, packed] = objects.get(id).match(/stream\n(.*)\nendstream/s);
    return packed && inflateSync(Buffer.from(packed, "latin1")).toString("latin1");
  };

  return [...objects.values()].filter((body) => /\/Type \/Page\b/.test(body)).map((page) => {
    const fonts = new Map(all(page, /\/(F\d+) (\d+) 0 R/g).map(([name, id]) => {
      return [name, letters(stream(objects.get(id).match(/\/ToUnicode (\d+)/)[1]))];
    }));

    let font, text = "";
    const drawing = stream(page.match(/\/Contents (\d+)/)[1]);
    for (const [name, glyphs] of all(drawing, /\/(F\d+) [\d.]+ Tf|<(\w+)> Tj/g)) {
      if (name) font = fonts.get(name);
      else text += glyphs.match(font.glyph).map((glyph) => font.codes.get(hex(glyph))).join("");
    }
    return text;
  });
}

// Reads a font's table of which letters its glyphs stand for.
function letters(table) {
  const [head, body] = table.split("endcodespacerange");
  const codes = new Map();
  for (const [glyph, units] of all(body, /^<(\w+)> <(\w+)>$/gm)) {
    codes.set(hex(glyph), String.fromCharCode(...units.match(/..../g).map(hex)));
  }
  for (const [first, last, unit] of all(body, /^<(\w+)> <(\w+)> <(\w+)>$/gm)) {
    for (let glyph = hex(first); glyph <= hex(last); glyph++) {
      codes.set(glyph, String.fromCharCode(hex(unit) + glyph - hex(first)));
    }
  }
  return { codes, glyph: head.includes("<FFFF>") ? /..../g : /../g };
}

const all = (text, pattern) => [...text.matchAll(pattern)].map((match) => match.slice(1));
const hex = (digits) => parseInt(digits, 16);
