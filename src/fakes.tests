import exec { FakeExec }

// For the tests that start below main, which has already begun to adopt orphans.
pub fn adopting_exec() -> FakeExec {
  var fake = FakeExec.new()
  fake.adopts_orphans = true
  fake
}
