// Each paint has a letter. Capitals are under trees, and - and = are lines over green.
const letters = "?.oswf~#???SWF-="

// Goes down a whole map, and checks that the counts follow.
fn without_specks(map: [Str], min_green: MinGreen) -> List<Text> {
  var rows =
    map.map(row => row.bytes.map(letter => Paint(letters.find(letter) else panic("known"))))
  var counts = counts_in(rows)
  for first in 0..rows.size {
    end = min(first + 1 + min_green, rows.size)
    leave_out(edit rows[first..end], min_green, edit counts)
  }

  expect counts == counts_in(rows)
  rows.map(row => row.map(paint => letters[paint]).utf8_lossy())
}

fn counts_in(rows: [List<Paint>]) -> List<Int> {
  Ink.all.map(ink => rows.sum(row => row.count(paint => inks.ink_in(paint) == ink)))
}

fn stays(map: [Str], min_green: MinGreen) -> Bool {
  without_specks(map, min_green).join("/") == map.join("/")
}

test "a patch of any shades goes if it has too few cells, each by its own canopy" {
  map = [".....", ".swf.", ".FWS.", "....."]
  expect without_specks(map, 7) == [".....", ".....", ".ooo.", "....."]
  expect stays(map, 6)
}

test "cells that meet at a corner aren't joined" {
  expect without_specks([".....", ".ss..", "...s.", "....."], 2)
    == [".....", ".ss..", ".....", "....."]
}

test "a line over green joins a patch and counts in it, and is still drawn" {
  map = ["......", ".s-=s.", "......"]
  expect stays(map, 4)
  expect without_specks(map, 5) == ["......", "..~#..", "......"]
  expect without_specks([".....", ".s~s.", "....."], 2) == [".....", "..~..", "....."]
}

test "a patch stays if it's beside violet or at the edge, even with a cell that's under a line" {
  map: List<Str> = each(
    [".?.", ".s.", "..."],
    ["...", "?s.", "..."],
    ["...", ".s?", "..."],
    ["...", ".s.", ".-.", ".?."],
    [".=.", ".s.", "..."],
    ["...", "-s.", "..."],
    ["...", ".ss", "..."],
    ["...", ".s.", ".s."],
    ["s"],
  )

  expect stays(map, 250)
}

test "violet at a corner keeps no patch" {
  expect without_specks(["?.?", ".s.", "?.?"], 2) == ["?.?", "...", "?.?"]
}

test "a patch is counted whole, though its arms only meet further south" {
  map = [".......", ".....s.", ".s.s.s.", ".sssss.", "......."]
  expect stays(map, 9) and without_specks(map, 10).all(row => row == ".......")
}

test "the tallest speck goes, and a patch that's one cell taller stays" {
  (min_green, bare) = (MinGreen(each(2, 250)), List<Str>.filled(1, "..."))
  expect stays(bare + List<Str>.filled(min_green, ".s.") + bare, min_green)
  shorter = bare + List<Str>.filled(min_green - 1, ".s.") + bare
  expect without_specks(shorter, min_green).all(row => row == "...")
}
