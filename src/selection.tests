import ./samples { sample_map }

const members = """
  case,account,age,salary,a>b,note,unused,pay,tax,fee,net
  A,accumulation,9,1000,1,x=y,,1,1,1,1
  B,pension,64,,2,x>=1,,1,1,1,1
  C,pension,65,-0.0,3,de facto,,1,1,1,1
  D,Pension,65.0,n/a,4,blank,,1,1,1,1
  E,,1e2,"1,000",5,,,1,1,1,1
  """

// The ids of the cases that are chosen, or else the refusal.
fn chosen(texts: [Text]) -> Text {
  run = cases.parse_run(members, sample_map())
  conditions = for_run(texts, run) catch e { return e.message }
  run.keys().filter(id => is_chosen(run[id].inputs, conditions)).join("")
}

test "= compares text, and nothing after it means blank" {
  expect chosen(["account=pension"]) == "BC"
  expect chosen(["age=65"]) == "C"
  expect chosen(["salary="]) == "B"
  expect chosen(["note=blank"]) == "D"
}

test "a bound compares numbers exactly, and includes itself" {
  expect chosen(["age>=65"]) == "CDE"
  expect chosen(["age<=64"]) == "AB"
  expect chosen(["age<=6.5e1"]) == "ABCD"
  expect chosen(["age>=65.00000000000000000001"]) == "E"
  expect chosen(["salary>=0"]) == "AC"
}

test "an input that's blank or isn't a number meets neither bound" {
  expect chosen(["salary>=-1e30"]) == "AC"
  expect chosen(["salary<=1e30"]) == "AC"
}

test "the name ends at the first =, >= or <=, and spaces around either side don't count" {
  expect chosen(["note=x=y"]) == "A"
  expect chosen(["note=x>=1"]) == "B"
  expect chosen(["a>b=3"]) == "C"
  expect chosen(["a>b<=2"]) == "AB"
  expect chosen([" note = de facto "]) == "C"
  expect chosen([" age  >= 65 "]) == "CDE"
  expect chosen(["salary =  "]) == "B"
}

test "a case has to meet every condition" {
  expect chosen([]) == "ABCDE"
  expect chosen(["age>=64", "age<=65", "account=pension"]) == "BC"
}

test "a condition that has none of the forms is refused" {
  text = each("", "age", "age>65", "age<65", "age is 65")
  expect chosen(["age>=1", text])
    == "the condition \"{text}\" isn't INPUT=TEXT, INPUT>=NUMBER or INPUT<=NUMBER"
}

test "a bound that isn't a number is refused" {
  text = each("age>=", "age <= old", "age>==65", "age<=1,000", "age<=inf", "age>=2027-01-08")
  expect chosen(["age>=1", text]) == "the condition \"{text}\" has a bound that isn't a number"
}

test "an input that no case has a value for is refused" {
  text = each("Age=65", "absent=", "unused=", "tax>=1", "case=A", "=65", "age> =65", "age!=65")
  expect chosen(["age>=1", text])
    == "the condition \"{text}\" names an input that no case in this run has a value for"
}

test "conditions that choose no case are refused" {
  expect chosen(["age=>65"]) == `no case in this run meets "age=>65"`
  expect chosen(["age>=65", "age<=64"]) == `no case in this run meets "age>=65" and "age<=64"`
}
