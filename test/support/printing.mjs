// Prints the page, to a PDF or to the window.

// These are in inches.
export const papers = { A4: [8.27, 11.69], Letter: [8.5, 11] };

// The PDF has no date and no address in it, so the same printout always gives the same text.
export async function printToPdf({ send }, [paperWidth, paperHeight] = papers.Letter) {
  const options = { paperWidth, paperHeight, printBackground: true, generateTaggedPDF: false };
  const { data } = await send("Page.printToPDF", options);
  return atob(data).replace(/\/(Creation|Mod)Date \(.*?\)|127\.0\.0\.1:\d+/g, "");
}

export const pagesIn = (pdf) => pdf.match(/\/Type \/Page\b/g).length;

// Lays the window out by the print styles, on a device that's in light or dark mode.
export async function showAsPrinted({ send }, scheme = "light") {
  const features = [{ name: "prefers-color-scheme", value: scheme }];
  await send("Emulation.setEmulatedMedia", { media: "print", features });
}

export async function showOnScreen({ send }) {
  await send("Emulation.setEmulatedMedia", { media: "" });
}

// The browser says this as it starts to print, and the page then goes from the editor to the pattern.
export const announcePrinting = ({ run }) => run(() => dispatchEvent(new Event("beforeprint")));
