import { inflateSync } from "node:zlib"

// A picture of the window, at two pixels to each of the page's, so that thin lines have their color.
export const pixelRatio = 2

export async function takePicture(page) {
  const { data } = await page.send("Page.captureScreenshot", { optimizeForSpeed: true })
  const { width, depth, bytes } = decodePng(Buffer.from(data, "base64"))
  return {
    // The red, green and blue at a point of the page.
    at(x, y) {
      const start = (Math.floor(y * pixelRatio) * width + Math.floor(x * pixelRatio)) * depth
      if (start + depth > bytes.length) throw new Error(`${x}, ${y} is outside the window`)
      return [bytes[start], bytes[start + 1], bytes[start + 2]]
    },
  }
}

// The ratio that WCAG defines, from 1 to 21.
export function contrast(...colors) {
  const [darker, lighter] = colors.map(luminance).sort((a, b) => a - b)
  return (lighter + 0.05) / (darker + 0.05)
}

function luminance(color) {
  const [red, green, blue] = color.map(it => it / 255).map(it => {
    return it <= 0.04045 ? it / 12.92 : ((it + 0.055) / 1.055) ** 2.4
  })

  return 0.2126 * red + 0.7152 * green + 0.0722 * blue
}

// This reads only what Chromium writes, which is 8-bit color that isn't interlaced.
function decodePng(png) {
  const [width, height] = [png.readUInt32BE(16), png.readUInt32BE(20)]
  const depth = png[25] === 6 ? 4 : 3
  const chunks = []
  for (let at = 8; at < png.length; at += png.readUInt32BE(at) + 12) {
    const body = png.subarray(at + 8, at + 8 + png.readUInt32BE(at))
    if (png.toString("ascii", at + 4, at + 8) === "IDAT") chunks.push(body)
  }

  const rows = inflateSync(Buffer.concat(chunks))
  const stride = width * depth
  const bytes = new Uint8Array(stride * height)
  for (let y = 0; y < height; y++) {
    const guess = filters[rows[y * (stride + 1)]]
    for (let x = 0; x < stride; x++) {
      const at = y * stride + x
      const left = x < depth ? 0 : bytes[at - depth]
      const above = y === 0 ? 0 : bytes[at - stride]
      const corner = x < depth || y === 0 ? 0 : bytes[at - stride - depth]
      bytes[at] = rows[at + y + 1] + guess(left, above, corner)
    }
  }

  return { width, depth, bytes }
}

const filters = [
  () => 0,
  left => left,
  (_, above) => above,
  (left, above) => (left + above) >> 1,
  (left, above, corner) => {
    const miss = it => Math.abs(left + above - corner - it)
    return [left, above, corner].reduce((best, it) => (miss(it) < miss(best) ? it : best))
  },
]
