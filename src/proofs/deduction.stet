// Shows that each salt which has a formula is among its readings.
part of deduction

// The text can be read in only one way, so the parts divide where the text does.
proof fn has_a_reading(salt: Salt, ion_table: Table, parts: [Part]) {
  require is_meant_by(salt, ion_table, parts)
  claim any at in 1..parts.size {
    reading_of(salt, false).is_right_at(ion_table, parts, at)
      or reading_of(salt, true).is_right_at(ion_table, parts, at)
  }

  prove every positive in salt.cation.accepted() {
    every negative in salt.anion.accepted() {
      if notation.parts_text(parts) == salt.text(positive, negative) {
        reading_of(salt, false)
          .is_right_at(ion_table, parts, salts.layout(positive, salt.cation_count).size)
      }
    }
  } by {
    start = salts.layout(positive, salt.cation_count)
    end = salts.layout(negative, salt.anion_count)
    notation.text_has_one_reading(parts, start + end)
  }

  prove every positive in salt.cation.accepted() {
    every negative in salt.anion.accepted() {
      if salt.anion.may_come_first()
          and notation.parts_text(parts) == salt.text_with_negative_first(positive, negative) {
        reading_of(salt, true)
          .is_right_at(ion_table, parts, salts.layout(negative, salt.anion_count).size)
      }
    }
  } by {
    start = salts.layout(negative, salt.anion_count)
    end = salts.layout(positive, salt.cation_count)
    notation.text_has_one_reading(parts, start + end)
  }
}
