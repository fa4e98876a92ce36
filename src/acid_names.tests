import ./ion_file

fn names_for(line: Str) -> Text {
  of(ion_file.parse(line).anions[0]).map(name => name.words).join(", ")
}

test names_for {
  "NO3 - nitrate"                => "nitric acid"
  "ClO - hypochlorite"           => "hypochlorous acid"
  "S2O3 2- thiosulfate"          => "thiosulfuric acid"
  "SO3 2- sulphite, sulfite"     => "sulphurous acid, sulfurous acid"
  "PO3 3- phosphite"             => "phosphorous acid"
  "NH2SO3 - sulfamate"           => "sulfamic acid"
  "F - fluoride"                 => "hydrofluoric acid"
  "Cl - chloride, chloruride"    => "hydrochloric acid, hydrochloruric acid"
  "Br - bromide"                 => "hydrobromic acid"
  "I - iodide"                   => "hydroiodic acid"
  "S 2- sulfide"                 => "hydrosulfuric acid"
  "Se 2- selenide"               => "hydroselenic acid"
  "Te 2- telluride"              => "hydrotelluric acid"
  "NC, CN - cyanide"             => "hydrocyanic acid"
  "O 2- oxide"                   => ""
  "S2 2- disulfide"              => ""
  "Cn - copernicide"             => ""
  "SCN - thiocyanate, rhodanide" => "thiocyanic acid"
  "CH3SO4 - methyl sulfate"      => ""
  "N3 - azide, trinitrate"       => ""
  "N3 - azide, hydrazoic acid"   => "hydrazoic acid"
  "C4H4O6 2- tartrate, tartaric acid, threarate, uvic acid" => "tartaric acid, uvic acid"
}
