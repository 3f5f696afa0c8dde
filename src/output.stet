// Saves a survey's results in a folder.
import io
import ./images { Picture }
import ./survey { Survey }
import ./tables

// In the order that they're saved.
table Product     | file_name: Str {
  cells           | "cells.csv"
  left_out        | "left-out.csv"
  residents_image | "residents.png"
  residents_world | "residents.pgw"
  roof_image      | "roof.png"
  roof_world      | "roof.pgw"
  legend          | "legend.txt"
  totals          | "totals.txt"
}

fn Product.path(self, folder: Path) -> Path { "{folder}/{@file_name}" }

pub fn would_replace(folder: Path, file: io.Stat) -> Bool {
  Product.all.any(
    product => io.stat(product.path(folder)) is some(found) and found.is_same_file(file)
  )
}

// The totals are removed first and saved last. So if they're there, every file is from the same
// run.
pub fn save(folder: Path, survey: Survey, picture: Picture) {
  io.make_folders(folder)
  _lock = io.lock("{folder}/")
  io.remove(Product.totals.path(folder))
  for product in Product.all {
    io.save_with(product.path(folder), write => match product {
      :cells => tables.write_cells(survey, write)
      :left_out => write(tables.left_out(survey))
      :residents_image => picture.write_png(:residents, survey, write)
      :roof_image => picture.write_png(:roof, survey, write)
      :residents_world | :roof_world => write(picture.world_file(survey.grid))
      :legend => write(picture.legend())
      :totals => write(tables.totals(survey))
    })
  }
}
