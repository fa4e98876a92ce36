// Shows that each salt which has a formula is among its readings.
part of deduction

spec fn reading_of(
  salt: Salt,
  positive: Spelling,
  negative: Spelling,
  is_negative_first: Bool,
) -> Reading {
  Reading {
    positive: Side {
      ion: salt.cation,
      spelling: positive,
      count: salt.cation_count,
      has_right_brackets: true,
    },
    negative: Side {
      ion: salt.anion,
      spelling: negative,
      count: salt.anion_count,
      has_right_brackets: true,
    },
    is_negative_first,
  }
}

spec fn has_right_reading(salt: Salt, ion_table: Table, parts: [Part]) -> Bool {
  any reading: Reading {
    stands_for(reading, salt)
      and any at in 1..parts.size { reading.is_right_at(ion_table, parts, at) }
  }
}

// The text can be read in only one way, so the parts divide where the text does.
proof fn has_a_reading(salt: Salt, ion_table: Table, parts: [Part]) {
  require is_meant_by(salt, ion_table, parts)
  claim has_right_reading(salt, ion_table, parts)

  prove every positive in salt.cation.accepted() {
    every negative in salt.anion.accepted() {
      if notation.parts_text(parts) == salt.text(positive, negative) {
        reading_of(salt, positive, negative, false)
          .is_right_at(ion_table, parts, salts.layout(positive, salt.cation_count).size)
      }
    }
  } by {
    start = salts.layout(positive, salt.cation_count)
    end = salts.layout(negative, salt.anion_count)
    notation.text_has_one_reading(parts, start + end)
  }

  prove every positive in salt.cation.accepted() {
    every negative in salt.anion.accepted() {
      if salt.anion.ends_in_coo()
          and notation.parts_text(parts) == salt.text_with_negative_first(positive, negative) {
        reading_of(salt, positive, negative, true)
          .is_right_at(ion_table, parts, salts.layout(negative, salt.anion_count).size)
      }
    }
  } by {
    start = salts.layout(negative, salt.anion_count)
    end = salts.layout(positive, salt.cation_count)
    notation.text_has_one_reading(parts, start + end)
  }
}
