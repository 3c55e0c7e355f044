test names_of_files {
  "old/air/t.npy", "new/air/t.npy"       => ["t", "air/t"]
  "old/a/b c/t.npy", "/x/a/b c/u.npy"    => ["t", "b c/t", "a/b c/t"]
  "a/old/t.npy", "a/new/t.npy"           => ["t"]
  "t.npy", "new/air/t.npy"               => ["t"]
  "/air/t.npy", "/air/u.npy"             => ["t", "air/t"]
  "./old/air//t.npy", "new/air/t.npy"    => ["t", "air/t"]
  "air/../sea/t.npy", "air/../sea/u.npy" => ["t", "sea/t"]
}
