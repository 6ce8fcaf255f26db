// Returns some random sizes, and then the multiple that is used when those run out.
pub fn one_of_each_kind(
  picture: Picture,
  solution: Solution,
  grain: Integer,
  seed: Int,
) -> List<Values> {
  var maker = Maker.new(picture, solution, grain, seed)
  [random_tries, 0].map(tries => maker.next_values(tries))
}
