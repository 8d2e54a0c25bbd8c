export const sampleRate = 44100

// Measures what the page played. Times are in seconds, and a speaker clips at a level of 1.
export class Recording {
  constructor(channelsInBase64) {
    this.channels = channelsInBase64.map(text => {
      return new Float32Array(new Uint8Array(Buffer.from(text, "base64")).buffer)
    })
  }

  peak() {
    const peakOf = samples => samples.reduce((peak, it) => Math.max(peak, Math.abs(it)), 0)
    return Math.max(...this.channels.map(peakOf))
  }

  // The root mean square.
  level(from, to) {
    const samples = this.#between(from, to)
    return Math.sqrt(samples.reduce((sum, it) => sum + it * it, 0) / samples.length)
  }

  // The strongest MIDI pitch from lowest to highest.
  pitch(from, to, [lowest, highest]) {
    const samples = this.#between(from, to)
    const strengths = Array.from({ length: highest - lowest + 1 }, (_, i) => {
      return strength(samples, 440 * 2 ** ((lowest + i - 69) / 12))
    })

    return lowest + strengths.indexOf(Math.max(...strengths))
  }

  #between(from, to) {
    const [left, right] = this.channels.map(it => it.subarray(from * sampleRate, to * sampleRate))
    return left.map((sample, at) => (sample + right[at]) / 2)
  }
}

function strength(samples, frequency) {
  let [cosines, sines] = [0, 0]
  samples.forEach((sample, at) => {
    const angle = (2 * Math.PI * frequency * at) / sampleRate
    cosines += sample * Math.cos(angle)
    sines += sample * Math.sin(angle)
  })

  return Math.hypot(cosines, sines)
}
