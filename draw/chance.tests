import ../filter { Kind, Missing }
import ../schema { Feature, Field, Schema, Shape, Sorting }
import ./column { column_of }

test "the chance that a check runs out of tries is under 1 in 10^24" {
  may_not_fit = recipes_by_share.count(recipe => not recipe.always_fits)
  expect (F64(may_not_fit) / F64(recipes_by_share.size)).powi(most_tries) < 1e-24
}

test "a recipe that always fits is usable, however little the schema supports" (
  kind: Kind,
  shape: Shape,
  lacks: List<Feature>,
  is_loose: Bool,
  missing: Missing,
  sorting: Sorting,
  seed: Int,
) {
  field = Field { name: "x", kind, shape, lacks, is_loose }
  sample = Sample.new(Schema { fields: [field], missing, sorting }, [])
  var chance = Chance.new(sample, [Frozen.of(column_of(sample, field))], 4, random.new(seed))
  for recipe in Recipe.all.filter(each => each.always_fits) {
    expect chance.law(recipe) is some(law)
      and Check { law, order: chance.order() }.is_usable(sample.schema)
  }
}
