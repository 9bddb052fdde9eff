// Runs in the page, and judges a screenshot of it. Styles alone don't tell what forced colors paint.
async function look(png) {
  const picture = await createImageBitmap(new Blob([Uint8Array.from(atob(png), c => c.charCodeAt(0))]))
  const pen = new OffscreenCanvas(picture.width, picture.height).getContext("2d")
  pen.drawImage(picture, 0, 0)
  const screen = document.querySelector(":modal") ?? document.body

  function colorsIn(box) {
    const sides = [box.x, box.y, box.width, box.height].map(side => side * devicePixelRatio)
    const bytes = pen.getImageData(...sides.map(Math.ceil)).data
    return Array.from({ length: bytes.length / 4 }, (_, i) => [...bytes.subarray(4 * i, 4 * i + 3)])
  }

  // WCAG's ratio, between the lightest and the darkest of these.
  function contrast(colors) {
    const linear = c => (c <= 10 ? c / 3294 : ((c / 255 + 0.055) / 1.055) ** 2.4)
    const lights = colors.map(([r, g, b]) => 0.2126 * linear(r) + 0.7152 * linear(g) + 0.0722 * linear(b))
    return (lights.reduce((a, b) => Math.max(a, b)) + 0.05) / (lights.reduce((a, b) => Math.min(a, b)) + 0.05)
  }

  // The commonest color behind and in an element.
  function paperOf(element) {
    const groups = Map.groupBy([...element.getClientRects()].flatMap(colorsIn), String)
    return [...groups.values()].reduce((a, b) => (a.length >= b.length ? a : b))[0]
  }

  const differ = (a, b) => a.some((part, i) => Math.abs(part - b[i]) >= 100)
  const isShown = element => element.checkVisibility({ visibilityProperty: true })
  const all = selector => [...document.querySelectorAll(selector)]
    .filter(element => screen.contains(element) && isShown(element))

  // Each word that's in sight, with its middle, which is clear of its neighbors and any underline.
  function* wordsIn(element) {
    const texts = document.createTreeWalker(element, NodeFilter.SHOW_TEXT)
    while (texts.nextNode()) {
      const text = texts.currentNode
      for (const match of text.data.matchAll(/[\p{L}\d]+/gu)) {
        const range = new Range()
        range.setStart(text, match.index)
        range.setEnd(text, match.index + match[0].length)
        const { x, y, width, height } = range.getClientRects()[0] ?? new DOMRect()
        if (document.elementFromPoint(x + width / 2, y + height / 2) != text.parentElement) continue
        yield { word: match[0], box: new DOMRect(x + width / 5, y + height / 3, width * 0.6, height / 3) }
      }
    }
  }

  const words = (selector, isLegible) => all(selector).flatMap(element => [...wordsIn(element)])
    .filter(({ box }) => contrast(colorsIn(box)) >= 4.5 == isLegible).map(({ word }) => word)

  // Those of the matches whose paper isn't their parent's.
  const standingOut = selector =>
    all(selector).filter(element => differ(paperOf(element), paperOf(element.parentElement)))

  // How many pixels of each match show against its parent.
  const inks = selector => all(selector).map(element => {
    const paper = paperOf(element.parentElement)
    return colorsIn(element.getBoundingClientRect()).filter(color => contrast([color, paper]) >= 3).length
  })

  return {
    legible: selector => words(selector, true).join(" "),
    illegible: selector => words(selector, false).join(" "),
    unmarked: selector => all(selector).length - standingOut(selector).length,
    marked: selector => standingOut(selector).map(element => element.textContent),
    inks,
  }
}
