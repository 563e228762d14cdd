// The maps, runs and ledgers that the tests of several subjects start from.
import server/scenarios { write_file }
import ../main { group_ids, succeed, with_tool, write_ledger }

// The tax changes in A and B, and C gains a fee.
pub const second_run = "A,60,100,16,5,79\nB,70,2000,320,5,1675\nC,80,100,15,2,83\n"

pub fn with_first_run_approved(scene: fn()) {
  with_tool(() => {
    _ = succeed("accept run.csv {group_ids()[0]} --reason 'Checked by hand'")
    scene()
  })
}

// These are more than any list in a report would be cut down to.
pub const many = 150

pub fn many_ids() -> List<Text> { List.filled_by(many, number => "M{number.zero_pad(3)}") }

// Each number names a figure, whose amount is 1.25, and an input, whose value is the case's id.
pub fn write_grid(ids: [Text], numbers: [Text]) {
  write_file("figures.csv", "figure,fed_by,tolerance\n" + numbers.map(n => "f{n},,\n").join(""))
  header = numbers.map(n => ",i{n},f{n}").join("")
  rows = ids.map(id => id + ",{id},1.25".repeat(numbers.size))
  write_file("run.csv", "case{header}\n{rows.join("\n")}")
}

// In after.csv, a bug doubles A's tax. In grown.csv, it also reaches B, whose age has changed, and
// the new case C.
pub fn with_doubled_tax(scene: fn()) {
  with_tool(() => {
    write_file("figures.csv", "figure,fed_by,tolerance\ntax,,0.02\nfee,,\n")
    write_file("wide.csv", "figure,fed_by,tolerance\ntax,,20\nfee,,\n")
    write_file("before.csv", "case,age,tax,fee\nA,60,15,5\nB,61,15,5\n")
    write_file("after.csv", "case,age,tax,fee\nA,60,30,5\nB,61,15,5\n")
    write_file("grown.csv", "case,age,tax,fee\nA,60,30,5\nB,62,30,5\nC,63,30,5\n")
    group = "e07bcd4415f10cfe81aa44838f566202"
    expect succeed("accept before.csv {group} --by Ann --reason 'Matches the workbook'")
      == "Accepted group {group}: new cases (2 cases)\n"
    scene()
  })
}

// A line that approves A and B as in before.csv, from before tolerances were recorded.
pub fn older_ledger(group: Str) -> Text {
  moves = `"moves":{"tax":{"now":15.00},"fee":{"now":5.00}}`
  `{"on":"2026-07-01","by":"Ann","reason":"Matches the workbook","action":{"accepted":{"group":"`
    + group
    + `","title":"new cases","fulfils":[],"changes":{`
    + (`"A":{"inputs":{"age":"60"},` + moves + "},")
    + (`"B":{"inputs":{"age":"61"},` + moves + "}}}}}\n")
}

pub const mixed_header = "case,account,insured,tax,net,fee,balance\n"

pub const mixed_before = """
  A,accumulation,no,15,85,5,80
  B,accumulation,yes,15,85,5,80
  C,pension,yes,0,100,5,95
  D,pension,no,0,100,5,95
  E,accumulation,no,30,170,5,165
  """

const mixed_after = """
  A,accumulation,no,18,82,5,77
  B,accumulation,yes,18,82,6,76
  C,pension,yes,0,100,6,94
  D,pension,no,0,100,5,95
  E,accumulation,no,36,164,5,159
  """

pub const tax_block = "tax:7aa53019bbc1df577cee0fce11b3c88a"
pub const fee_block = "fee:5c97b14fc404ed9f0b8e95d629ca0a4c"

// In after.csv the tax rises in A, B and E, and the fee in B and C. In other.csv, B's balance is a
// cent higher than that, D is missing and F is new.
pub fn with_mixed_changes(scene: fn()) {
  with_tool(() => {
    write_file("figures.csv", "figure,fed_by,tolerance\ntax,,\nnet,tax,\nfee,,\nbalance,net fee,\n")
    write_file("run.csv", mixed_header + mixed_before)
    write_file("after.csv", mixed_header + mixed_after)
    other = mixed_after.replace("D,pension,no,0,100,5,95", "F,pension,no,0,50,5,45")
    write_file("other.csv", mixed_header + other.replace(",76", ",76.01"))
    _ = succeed("accept run.csv {group_ids()[0]} --reason 'Matches the workbook'")
    scene()
  })
}

// Only B changes, in both its tax and its fee.
pub const mixed_b = mixed_before.replace("yes,15,85,5,80", "yes,18,82,6,76")
pub const fee_of_b = "fee:02014655c2a7ab4f676af5e63946f0f1"
pub const tax_of_b = "tax:02014655c2a7ab4f676af5e63946f0f1"

pub fn approve_whole(rows: Str) {
  write_file("run.csv", mixed_header + rows)
  _ = succeed("accept run.csv {group_ids()[0]} --reason x")
}

pub const rise_header = "case,account,age,salary,employer,tax,fee,balance\n"

pub const before_rise = """
  A,accumulation,40,1000,115,17.25,5,92.75
  B,accumulation,64,2000,230,34.50,5,190.50
  C,accumulation,65,1000,115,17.25,5,92.75
  D,pension,100,,,0,5,495
  E,inactive,66,,,0,5,95
  """

const after_rise = """
  A,accumulation,40,1000,120,18,5,97
  B,accumulation,64,2000,240,36,6,198
  C,accumulation,65,1000,120,36,5,79
  D,pension,100,,,0,6,494
  E,inactive,66,,,2,5,93
  """

pub const whole_rise = "employer:5864ee2fd736699927ad06af8c34e723"
pub const young_rise = "employer:90f45822342afbbff1a7e92e8050c4f3"

// The employer's contribution rises, the fee rises in B and D, and the tax is wrong from age 65.
pub fn with_guarantee_rise(scene: fn()) {
  with_tool(() => {
    write_file(
      "figures.csv",
      "figure,fed_by,tolerance\nemployer,,\ntax,employer,\nfee,,\nbalance,employer tax fee,\n",
    )
    write_file("before.csv", rise_header + before_rise)
    write_file("after.csv", rise_header + after_rise)
    _ = succeed("accept before.csv e71b61d1b4cf773de4437570d1bb618f --reason Workbook")
    scene()
  })
}

const saved_approval = `{"on":"2026-07-01","by":"Ann","reason":"Matches the workbook","action":`
  + `{"accepted":{"group":"795c47b67800fcc65d4afeb0a47bf501","title":"new cases","fulfils":[],`
  + `"tolerances":{"tax":0.02,"fee":0.00,"net":0.00},"changes":{`
  + `"A":{"inputs":{"age":"60","status":"single"},`
  + `"moves":{"tax":{"now":15.00},"fee":{"now":5.00},"net":{"now":80.00}}},`
  + `"B":{"inputs":{"age":"70","status":"married"},`
  + `"moves":{"tax":{"now":15.00},"net":{"now":85.00}}},`
  + `"C":{"inputs":{"age":"80","status":"single"},`
  + `"moves":{"tax":{"now":15.00},"fee":{"now":5.00},"net":{"now":80.00}}}}}}}`

const saved_expectation = `{"on":"2026-07-02","by":"Ann","reason":"Tax rises to 18%","action":`
  + `{"expected":{"number":1,"figure":"tax","due":"2099-07-01"}}}`

pub const saved_afterthoughts: List<Text> = [
  `{"on":"2026-07-03","by":"Bo","reason":"A new fee","action":`
    + `{"expected":{"number":2,"figure":"fee","due":"2099-01-01"}}}`,
  `{"on":"2026-07-04","by":"Bo","reason":"Postponed","action":{"withdrew":2}}`,
  `{"on":"2026-07-05","by":"Cy","reason":"Net is exact","action":{"tolerated":["net",0.00]}}`,
]

pub const status_header = "case,age,status,tax,fee,net\n"
pub const status_rows = "A,60,single,15,5,80\nB,70,married,15,,85\nC,80,single,15,5,80\n"

// The ledger is written out as it's saved. It approves `status_rows`, expects the tax to rise, and
// then has the `later` lines.
pub fn with_written_ledger(later: [Text], scene: fn()) {
  with_tool(() => {
    write_file("figures.csv", "figure,fed_by,tolerance\ntax,,0.02\nfee,,\nnet,tax fee,\n")
    write_ledger("{saved_approval}\n{saved_expectation}\n{later.join("\n")}\n")
    scene()
  })
}
