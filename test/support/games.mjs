// Finished games that several scripts play.

// Sunny cuts nothing on night 10, and loses. Misty's plan has four endings.
export const lastNight = { address: "/?night=10", cuts: [null, "0-1"], picks: [2, 0] }

// Its plan has 92 endings. No opening of any night or shuffle leads to more.
export const largestPlan = { address: "/?shuffle=72520", cuts: ["3-2", "9-6"], picks: [1, 4, 7, 4] }
