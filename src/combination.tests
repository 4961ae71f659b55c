import ./rules { Restriction }
import ./samples { one_of, terms_of }
import ./terms { Allowance }

fn clashing_ids(restrictions: [Restriction]) -> Text? {
  clashing_terms(terms_of(restrictions)).map(named => named.map(term => term.rule.id).join(" "))
}

test "the tightest bounds win" {
  bounds = terms_of([:min(10), :max(200), :min(30), :max(80), :min(20)])
  expect minimum(bounds) == 30 and maximum(bounds) == 80
  expect minimum([]) is none and maximum([]) is none
}

test "a combined list leaves out what a range or a fixed value rules out" {
  sizes = one_of([:number(4), :number(1), :number(2)])
  expect choices(terms_of([sizes, :min(2)])) == some([:number(4), :number(2)])
  expect choices(terms_of([sizes, :fixed(:number(1))])) == some([:number(1)])
  expect choices(terms_of([:fixed(:number(3)), sizes])) == some([])
  expect choices(terms_of([:min(2)])) is none
}

test "a clash names no bystander" {
  expect clashing_ids([:kind(:decimal), :required, :min(10), :min(30), :max(25)]) == "1 3 4"
}

test "bounds that meet leave one value, and an optional field needs none" {
  expect clashing_ids([:required, :min(25), :max(25)]) is none
  expect clashing_ids([:min(30), :max(25)]) is none
}

test "a range may hold no whole number" {
  expect clashing_ids([:required, :kind(:integer), :min(-2.9), :max(-2.1)]) == "0 1 2 3"
  expect clashing_ids([:required, :kind(:integer), :min(-2.9), :max(-2)]) is none
  expect clashing_ids([:required, :kind(:decimal), :min(-2.9), :max(-2.1)]) is none
}

test "three lists can clash though each two overlap" {
  (king, queen, twin) = (Value.text("king"), Value.text("queen"), Value.text("twin"))
  lists = [:required, one_of([king, queen]), one_of([queen, twin]), one_of([twin, king])]
  expect clashing_ids(lists) == "0 1 2 3"
}

test "without any one of the rules that a clash names, the rest can be met" (
  restrictions: List<Restriction>,
) {
  named = clashing_terms(terms_of(restrictions + [:required])) else return
  for dropped in named {
    expect not is_clash(named.filter(term => term.rule.id != dropped.rule.id))
  }
}

// Returns these restrictions' terms, where the first has an allowance.
fn allowing(allow: Allowance, restrictions: [Restriction]) -> List<Term> {
  var terms = terms_of(restrictions)
  terms[0].allow = allow
  terms
}

fn also(extra: [Value]) -> Allowance { :values(Frozen.of(Set.of(extra))) }

test "an allowance moves only its own rule's bound, and never tightens it" {
  expect minimum(allowing(:bound(22), [:min(30), :min(10)])) == 22
  expect minimum(allowing(:bound(8), [:min(30), :min(10)])) == 10
  expect minimum(allowing(:bound(22), [:min(20)])) == 20
  expect maximum(allowing(:bound(40), [:max(25), :max(90)])) == 40
  expect maximum(allowing(:bound(40), [:max(50)])) == 50
}

test "allowed values follow the rule's own, once each, if the other rules permit them" {
  (one, two, three) = (Value.number(1), Value.number(2), Value.number(3))
  expect choices(allowing(also([three, two, one]), [one_of([two]), :max(2)])) == some([two, one])
  expect choices(allowing(also([one]), [:fixed(two)])) == some([two, one])
}

test "an allowance clears a clash only if it leaves a value" {
  expect not is_clash(allowing(:bound(25), [:min(30), :max(25), :required]))
  expect is_clash(allowing(:bound(26), [:min(30), :max(25), :required]))
  expect is_clash(allowing(:bound(24.1), [:min(30), :max(24.9), :kind(:integer), :required]))
  expect not is_clash(allowing(also([:number(1)]), [:fixed(:number(3)), :max(2), :required]))
  expect is_clash(allowing(also([:number(4)]), [:fixed(:number(3)), :max(2), :required]))
}
