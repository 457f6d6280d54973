expect of_all(["Alexandra Okonkwo", "Alexander Berg", "élodie van der Zee"]) == ["AO", "AB", "EZ"]
expect of_all(["Alexandra", "Bo", "Alexander", "Анна", "李明"]) == ["Aa", "B", "Ab", "a", "b"]

test "everyone has a short form of their own, however many share a name" (
  names: [Text],
  copies: u8,
) {
  people = names + List.filled(copies % 60, "Ann") + ["Ann Ames"]
  forms = of_all(people)
  expect Set.of(forms).size == people.size and not forms.has("")
}
