// What a script can do to the page, and read from it. `send` takes a command of the DevTools protocol.
import { setTimeout as sleep } from "node:timers/promises";

// A pointer's step is "down", "move", "up" or "hover".
const mouseEvents = { down: "mousePressed", move: "mouseMoved", up: "mouseReleased", hover: "mouseMoved" };
const pointerEvents = { down: "pointerdown", move: "pointermove", up: "pointerup", hover: "pointermove" };
const buttonsAt = (step) => (step === "down" || step === "move" ? 1 : 0);

export function pageFor(send) {
  const run = async (expression) => {
    const reply = await send("Runtime.evaluate", { expression, returnByValue: true, awaitPromise: true });
    if (reply.exceptionDetails) throw new Error(reply.exceptionDetails.exception.description);
    return reply.result.value;
  };
  const all = (selector) => `[...document.querySelectorAll(${JSON.stringify(selector)})]`;
  const page = {
    send,
    run,
    texts: (selector) => run(`${all(selector)}.map((it) => it.textContent)`),
    box: (selector) => run(`${all(selector)}[0].getBoundingClientRect().toJSON()`),
    drawn: () => run("new Promise((done) => requestAnimationFrame(() => requestAnimationFrame(done)))"),
    async waitFor(selector) {
      while (!(await run(`${all(selector)}.length`))) await sleep(20);
    },

    // Gives a function from thousandths of the element's width, which are the paper's pixels, to the window's.
    async placesIn(selector) {
      const box = await page.box(selector);
      return (x, y) => ({ x: box.x + (x * box.width) / 1000, y: box.y + (y * box.width) / 1000 });
    },

    // Clicks the first button that has this label, or whose text starts with it.
    click: (text) =>
      run(`${all("button")}.find((it) => it.ariaLabel === "${text}" || it.textContent.startsWith("${text}")).click()`),
    async press(key) {
      for (const type of ["keyDown", "keyUp"]) await send("Input.dispatchKeyEvent", { type, key });
    },

    // These three go through Chromium's own input, so a finger can also scroll and click. `more` may
    // have a `force`, a `timestamp`, or another `button` and `buttons`.
    mouse: (step, at, more) =>
      send("Input.dispatchMouseEvent", {
        type: mouseEvents[step], button: step === "hover" ? "none" : "left", buttons: buttonsAt(step), clickCount: 1,
        ...at, ...more,
      }),
    pen: (step, at, more) => page.mouse(step, at, { pointerType: "pen", force: buttonsAt(step) / 2, ...more }),
    fingers: (type, ...places) =>
      send("Input.dispatchTouchEvent", { type, touchPoints: places.map((at, id) => ({ ...at, id })) }),

    // Chromium's own touches always end, so this makes an event in the page instead.
    fire(selector, pointerType, pointerId, step, at) {
      const buttons = buttonsAt(step);
      const init = {
        clientX: at.x, clientY: at.y, pointerId, pointerType, buttons, pressure: buttons / 2, isPrimary: true, bubbles: true,
      };
      return run(`${all(selector)}[0].dispatchEvent(new PointerEvent("${pointerEvents[step]}", ${JSON.stringify(init)}))`);
    },

    // These two fill the tab's storage, which the sheet is read from at the next reload.
    async storeStrokes(strokes) {
      for (const [i, stroke] of strokes.entries()) await run(`sessionStorage["stroke-${i}"] = '${JSON.stringify(stroke)}'; 0`);
    },
    storeTake: (firstStroke) => run(`sessionStorage["take-${firstStroke}"] = ""`),

    // It throws if the storage has anything but strokes.
    storedStrokes: () => run("Array.from(sessionStorage, (_, i) => JSON.parse(sessionStorage[`stroke-${i}`]))"),

    async reload() {
      await run(`document.body.className = "old"`);
      await send("Page.reload");
      await page.waitFor("body:not(.old) #ink path");
    },

    // `makeText` is code that makes the file's text in the page, so that a large one needn't be sent.
    openFile: (makeText) =>
      run(`{
        const [field, chosen] = [document.querySelector("input[type=file]"), new DataTransfer()];
        chosen.items.add(new File([${makeText}], "test.json", { type: "application/json" }));
        field.files = chosen.files;
        field.dispatchEvent(new Event("change", { bubbles: true }));
      }`),
    openStrokes: (strokes) => page.openFile(JSON.stringify(JSON.stringify({ format: "pen-strokes-1", strokes }))),
  };
  return page;
}
