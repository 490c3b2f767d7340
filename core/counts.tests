fn kind_of_text(source: Str) -> Kind { kind_of(json.parse(source).root().value()) }

test kind_of_text {
  "null"                     => :null
  "false"                    => :boolean
  "-0"                       => :integer
  "123456789012345678901234" => :integer
  "1.0"                      => :float
  "1e2"                      => :float
  "1E400"                    => :float
  `"1"`                      => :text
  "[]"                       => :list
  `{}`                       => :object
}
