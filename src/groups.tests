import ./expansion { terms_of }
import ./model { Sample, Small, Start }
import ./notation
import ./range { Range }

fn grouped(text: Str, start: Int = 1) -> List<Group> { from_terms(terms_of(text, start)) }

fn written(groups: [Group]) -> Text { notation.expansion(to_terms(groups), Integer.from_int(1)) }

fn rest_for(base: Int, groups: [Group], stride: Stride = 1) -> List<Group> {
  rest_of(advanced(groups, stride), Integer.from_int(base), stride, groups)
}

test "each base has one group" {
  groups = grouped("n^3 + 2^n - 1 + n * 2^n")
  expect groups.map(group => "{group.base}") == ["1", "2"]
  expect written(groups) == "n * 2^n + 2^n + n^3 - 1"
}

test "a multiplier that's a base takes that base's top term away" {
  groups = grouped("4^n + 15n - 1")
  expect written(advanced(groups, 1)) == "4 * 4^n + 15n + 14"
  expect written(rest_for(4, groups)) == "-45n + 18"
  expect written(rest_for(1, groups)) == "3 * 4^n + 15"
  expect rest_for(0, grouped("n * 0^(n-1)")) == []
}

test "in steps of 2, a base's square takes the top terms of both b and -b away" {
  groups = grouped("2^n + (-2)^n + n")
  expect written(advanced(groups, 2)) == "4 * 2^n + 4 * (-2)^n + n + 2"
  expect written(rest_for(each(2, -2), groups, stride: 2)) == "-3n + 2"
}

test "a common factor counts each power from the first n" {
  groups = grouped("6 * 3^n - 36n")
  expect gcd_with(Integer.from_int(0), groups) == Integer.from_int(18)
  expect gcd_with(Integer.from_int(12), groups) == Integer.from_int(6)
  expect gcd_with(Integer.from_int(0), []) == Integer.from_int(0)
  expect written(negated(divided(groups, Integer.from_int(18)))) == "-3^(n - 1) + 2n"
}

test "a step's rest has the model's values" (sample: Sample, start: Start, base: Small) {
  stride = each(1, 2)
  rest = rest_for(base, grouped(model.text_of(sample, start), start), stride)
  for i in 0..model.horizon {
    value = terms.nth_value(to_terms(rest), Range(Integer.from_int(start)), i)
    multiple = model.value_of(sample, start, start + i).mul_int(base.pow(stride))
    expect value == model.value_of(sample, start, start + i + stride).sub(multiple)
  }
}
