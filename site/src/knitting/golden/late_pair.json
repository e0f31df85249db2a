{"name":"Steps 2","method":"flat_from_right_side","register":{"cast_on":30,"rows":[]},"rules":[],"script":{"original":"Steps","is_mirrored":true,"rows":[[],[{"name":"Step","work":{"shape":{"kind":"bind_off","stitches":5,"place":"start"}}}],[{"name":"Step","work":{"shape":{"kind":"bind_off","stitches":5,"place":"start"}}}]]},"departures":{"skipped":[],"added":[]},"is_put_away":false,"next_rule_id":1}
