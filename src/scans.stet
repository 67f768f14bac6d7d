// The bundle numbers that a station sent.
import ./bundles { Number }

pub const max_size = 64

pub type Numbers = List<Number> where 2 <= it.size <= max_size

// A Scan forgets the order that its numbers came in, so no verdict can depend on that.
pub type Scan { pub readonly numbers: Numbers }
  claim every i in 0..@numbers.size {
    every j in 0..i { @numbers[j] <= @numbers[i] }
  }

pub fn Scan.new(numbers: Numbers) -> Scan {
  claim is_permutation(result.numbers, numbers)

  Scan { numbers: numbers.sorted() }
}

pub proof fn order_is_forgotten(a: Numbers, b: Numbers) {
  require is_permutation(a, b)

  claim identical(Scan(a), Scan(b))
}

// A scan in which some bundles are marked as already sewn in. It forgets their order too.
pub type MarkedScan { pub readonly scan: Scan, pub readonly sewn_in: List<Number> }

pub fn MarkedScan.new(numbers: Numbers, sewn_in: [Number]) -> MarkedScan {
  claim identical(result.scan, Scan(numbers))
  claim is_permutation(result.sewn_in, sewn_in)

  MarkedScan { scan: Scan(numbers), sewn_in: sewn_in.sorted() }
}

pub proof fn marks_are_unordered(
  a: Numbers,
  b: Numbers,
  a_marks: List<Number>,
  b_marks: List<Number>,
) {
  require is_permutation(a, b), is_permutation(a_marks, b_marks)

  claim identical(MarkedScan(a, a_marks), MarkedScan(b, b_marks))

  order_is_forgotten(a, b)
}
