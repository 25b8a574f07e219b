import ./helpers { by_spend, names_in }

test "a row is named by the best column there is" {
  expect names_in("id,Full name,spend,back\n7,Ann,1,yes\n") == ["Ann"]
  expect names_in("id,name,spend,back\n7,Ann,1,yes\n", Request { ..by_spend, name: "id" }) == ["7"]
  expect names_in("customer,tournament,spend,back\nAnn,cup,1,yes\n") == ["Ann"]
  expect names_in("spend,back\n2,yes\n1,no\n") == ["line 3", "line 2"]
  expect names_in("name,spend,back\n,1,yes\n") == ["line 2"]
}

test "the column of crowds is never guessed to hold names, though it can be asked for" {
  column = each("name", "Plan name", "plan")
  request = Request { ..by_spend, each: column }
  expect names_in("{column},spend,back\npro,1,yes\n", request) == ["line 2"]
  expect names_in("{column},surname,spend,back\npro,Lee,1,yes\n", request) == ["Lee"]
  expect names_in("id,{column},spend,back\n7,pro,1,yes\n", request) == ["7"]
  expect names_in("{column},spend,back\npro,1,yes\n", Request { ..request, name: column })
    == ["pro"]
}

test "the column of --where makes no difference to the guess at names" {
  column = each("name", "Full name", "customer")
  request = Request { ..by_spend, filter: "{column} != Bo" }
  expect names_in("{column},spend,back\nAnn,1,yes\nBo,2,no\n", request) == ["Ann"]
}
