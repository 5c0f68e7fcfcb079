// Fills the folder ck with files, folders and links that lead to and through each other.
import file_details
import io
import random
import system

pub const entry_names: List<Text> = ["checkpoint.img", "steps.txt", "res", "v1"]

// Returns true if a link's target names `alias`, which is a link to ck from outside it.
pub fn fill_folder(edit rng: random.Rng, image_file: [u8]) -> Bool {
  io.remove_tree("ck")
  io.make_folders("ck")
  io.save("ck/spare", image_file)
  io.save("outside", image_file)
  io.remove("alias")
  file_details.make_symlink("ck", "alias")
  var uses_alias = false
  for name in entry_names {
    path: Path = "ck/{name}"
    match rng.below(if name == "checkpoint.img" { 24 } else { 12 }) {
      0 | 1 => {}
      2 => io.save(path, image_file)
      3 => file_details.make_hard_link("ck/spare", path)
      4 => io.make_folders(path)
      5 | 6 => {
        io.make_folders(path)
        io.save("{path}/v1", image_file)
      }
      else => {
        target = random_target(edit rng)
        uses_alias = uses_alias or target.contains("alias")
        file_details.make_symlink(system.any_path(target), path)
      }
    }
  }

  uses_alias
}

fn random_target(edit rng: random.Rng) -> Text {
  if rng.below(8) == 0 { return ["../outside", "spare", "."][rng.below(3)] }
  start = ["", "", "", "./", "/here/ck/", "../ck/", "../alias/"][rng.below(7)]
  end = ["", "", "", "/v1", "/v1", "/../v1"][rng.below(6)]
  "{start}{entry_names[rng.below(entry_names.size)]}{end}"
}
