import ./samples { SheetPlan, portal, task }

test "a sheet reads back as it was saved" (plan: SheetPlan) {
  expect Sheet.from_json(plan.sheet().to_json()) == plan.sheet()
}

test "only the tasks of a feature that's off are left out" {
  sheet = portal()
  left_out = sheet.tasks.filter(row => not sheet.includes(row))
  expect left_out.map(row => row.name) == ["Phone screens", "Store release"]
  expect sheet.included_tasks().size == 8
}

test "names that differ only in case are the same name" {
  tasks = [task("Łącze", 1, 2, 3), task("łĄCZE", 1, 2, 3)]
  risk = Risk { name: "Late", chance: 1, impact: 1 }
  feature = Feature { name: "App" }
  expect Sheet.of(Terms {}, tasks, [], []) fails :repeated(:task, "łĄCZE")
  expect Sheet.of(Terms {}, [], [risk, risk], []) fails :repeated(:risk, "Late")
  expect Sheet.of(Terms {}, [], [], [feature, feature]) fails :repeated(:feature, "App")
}

fn with_task(fields: Str) -> Sheet { Sheet.from_json(`{"tasks":[{` + fields + `}]}`) }

test "a task can't name a risk or a feature that the sheet lacks" {
  start = `"name":"A","days":{"low":1,"likely":2,"high":3},`
  expect with_task(start + `"risks":["Late"]`) fails Problem(:unknown(:risk, "Late"))
  expect with_task(start + `"feature":"App"`) fails Problem(:unknown(:feature, "App"))
}

test "a task can't list one risk twice" {
  risks = [Risk { name: "Late", chance: 1, impact: 1 }]
  expect Sheet.of(Terms {}, [task("A", 1, 2, 3, ["Late", "Late"])], risks, []) fails :marked_twice(
    "Late"
  )
}

test "a file with a bad value or a misspelled field is refused" {
  fields = each(
    `"name":"A","days":{"low":3,"likely":2,"high":4}`,
    `"name":"A","days":{"low":-1,"likely":2,"high":4}`,
    `"name":"A","days":{"low":1,"likely":2,"high":100001}`,
    `"name":"A","days":{"low":1.005,"likely":2,"high":3}`,
    `"name":" ","days":{"low":1,"likely":2,"high":3}`,
    `"name":"A\nB","days":{"low":1,"likely":2,"high":3}`,
    `"name":"A","days":{"low":1,"likely":2,"high":3},"risk":["Late"]`,
  )
  expect with_task(fields) fails json.Error { .. }
}

test "a sheet from before there were offers opens with their defaults" {
  terms = portal().terms
  expect terms.client is none and terms.valid_until is none and terms.rounding_step == 100
  expect portal().features.all(feature => feature.offer_when_off)
}

fn with_terms(fields: Str) -> Sheet { Sheet.from_json(`{"terms":{` + fields + `}}`) }

test "a file has its date as it's typed, and can't have a bad date or step" {
  expect with_terms(`"valid_until":"2028-02-29"`).to_json().contains(`"2028-02-29"`)
  fields = each(`"valid_until":"2027-02-29"`, `"rounding_step":0`, `"client":"A\nB"`)
  expect with_terms(fields) fails json.Error { .. }
}

fn with_feature(fields: Str) -> Sheet { Sheet.from_json(`{"features":[{` + fields + `}]}`) }

test "a feature from before there were list prices has none" {
  sheet = with_feature(`"name":"App","is_on":false,"offer_when_off":true`)
  expect sheet.features[0].list_price is none
}

test "a file can't have a list price that's out of range, or finer than a grosz" {
  price = each("-1", "100000000.01", "0.005")
  expect with_feature(`"name":"App","list_price":` + price) fails json.Error { .. }
}
