// A pen's strokes, as the page saves them. A sample is [microseconds, x, y, pressure], with x and y in
// hundredths of a pixel and pressure out of 10,000.

export const dot = (start) => ({ device: "pen", samples: [[start, 10_000, 10_000, 3000]] });

// A level line from (100, 250) to (600, 250), drawn in five seconds.
export const line = (start) => ({
  device: "pen",
  samples: Array.from({ length: 1001 }, (_, i) => [start + 5000 * i, 10_000 + 50 * i, 25_000, 4000 + 2 * i]),
});
