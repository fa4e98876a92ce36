test put_in {
  "nacl"            => "NaCl"
  "(ch3)2o"         => "(CH3)2O"
  " fe₂o₃ * 2 h₂o " => " Fe₂O₃ * 2 H₂O "
  "hcl·½h2o (aq)"   => "HCl·½H2O (aq)"
  "h2c2o4(aq).2h2o" => "H2C2O4(aq).2H2O"
  "nacl(s)"         => "NaCl(s)"
  "fe(s)2"          => "Fe(S)2"
}

test "a formula with a capital, or with letters that are no symbols, is left as it is" {
  text =
    each("Nacl", "nacL", "mgso4.7H2O", "hcl(AQ)", "naclÉ", "naclé", "xq2", "nacl.xh2o", "", "2")
  expect put_in(text) == text
}

test "capitals are never guessed" {
  expect put_in(each("co", "cas", "csi")) fails Mistake { topic: :symbol, .. }
}
