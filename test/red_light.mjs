#!/usr/bin/env node
// Takes pictures of a phone's screen with the red light on, and fails unless each is red and dim.
// A page test can't see this, since a filter changes nothing but the pixels.
import { execFileSync } from "node:child_process"
import { readFileSync, rmSync } from "node:fs"
import { inflateSync } from "node:zlib"

process.chdir(`${import.meta.dirname}/..`)

const imports = [
  "import ./helpers/actions { record_newcomer }",
  "import ./helpers/party { friday_party }",
  "import ./helpers/times { friday }",
]

const atTheCheckIn = [
  "party = friday_party()",
  "wait(friday + 30m - Clock.now())",
  'tab = party.bo.open_tab("/nights/{party.night}")',
  "tab.resize(390, 800)",
  'tab.click("Red light")',
].join("; ")

const write = [
  '_ = record_newcomer(party.ann, "Lev", ["saturn"])',
  "wait(5s)",
  'tab.click("To invite (1)")',
  'tab.click("Invite Lev")',
].join("; ")

// Each kind of thing that's drawn above the page: what brings it up, and some of its words.
const scenes = {
  matches: ['tab.type("Check someone in", "Ro")', "Rosa"],
  toast: [`${write}; tab.click("Copy")`, "copied"],
  question: [
    `${write}; tab.click("Done"); tab.click("Invited (5)"); tab.click("Take back: Lev")`,
    "Afterward",
  ],
  notice_over_a_dialog: [`${write}; tab.set_network(:offline); wait(1m)`, "up to date"],
  waiting: ['tab.set_network(:offline); tab.click("Rosa came"); wait(6s)', "Waiting"],
  notices: ['tab.set_network(:offline); tab.click("Rosa came"); wait(1m)', "can't be reached"],
  sign_in_again: [
    "party.olga.send(Server.team.set_disabled(party.bo_id, true)); wait(10s)",
    "Your session has ended",
  ],
}

const pictureOf = name => `tmp/screenshots/red_light_${name}.png`

// Reads a PNG as Chromium writes it: 8 bits each of red, green, blue and perhaps alpha.
function pixelsOf(file) {
  const png = readFileSync(file), chunks = []
  for (let at = 8; at < png.length; at += 12 + png.readUInt32BE(at)) {
    const isData = png.toString("latin1", at + 4, at + 8) == "IDAT"
    if (isData) chunks.push(png.subarray(at + 8, at + 8 + png.readUInt32BE(at)))
  }

  const data = inflateSync(Buffer.concat(chunks)), step = png[25] == 6 ? 4 : 3
  const width = png.readUInt32BE(16) * step, pixels = []
  let above = Buffer.alloc(width)
  for (let at = 0; at < data.length; at += width + 1) {
    const row = data.subarray(at + 1, at + 1 + width)
    for (let i = 0; i < width; i++) {
      const left = row[i - step] ?? 0, up = above[i], corner = above[i - step] ?? 0
      const miss = guess => Math.abs(left + up - corner - guess)
      const nearest = [left, up, corner].reduce((best, it) => miss(it) < miss(best) ? it : best)
      row[i] += [0, left, up, (left + up) >> 1, nearest][data[at]]
    }

    for (let i = 0; i < width; i += step) pixels.push(row.subarray(i, i + 3))
    above = row
  }

  return pixels
}

const lines = Object.entries(scenes).map(([name, [steps, words]]) => {
  rmSync(pictureOf(name), { force: true })
  return `  ${steps}; if tab.screen().contains("${words}") { tab.screenshot("red_light_${name}") }`
})

const input = [...imports, atTheCheckIn, ...lines].join("\n")
execFileSync("stet", ["eval", "src/main.stet"], { input })

for (const name of Object.keys(scenes)) {
  const pixels = pixelsOf(pictureOf(name))
  const notRed = pixels.filter(([red, green, blue]) => Math.max(green, blue) > red / 2 + 4).length
  const bright = Math.round(100 * pixels.filter(([red]) => red > 200).length / pixels.length)
  console.log(`${pictureOf(name)}: ${notRed} pixels aren't red, and ${bright}% are bright`)
  if (notRed > 0 || bright > 8) process.exitCode = 1
}
