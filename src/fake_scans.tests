// Builds bundles on the fake disk.
import io

// Adds a finished bundle to the folder "scans". A page may be in a subfolder, as in "maps/a".
pub fn add_bundle(name: Str, pages: [Str] = ["a"]) {
  io.make_folders("scans/{name}", durable: false)
  bundle = io.Folder.open_to_edit("scans/{name}")
  bundle.save("pages.txt", pages.join("\n") + "\n", durable: false)
  for page in pages {
    if page.cut_last('/') is (subfolder, some(_)) { bundle.make_folders(subfolder, durable: false) }
    bundle.save(page, "ink", durable: false)
  }
}
