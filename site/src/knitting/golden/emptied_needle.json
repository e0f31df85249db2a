{"pieces":[[1,{"name":"Leaf","method":"round","register":{"cast_on":2,"rows":[{"entries":[{"source":{"rule":1},"name":"Widen","work":{"shape":{"kind":"increase","stitches":2,"place":"middle"}},"is_skipped":true,"is_corrected":true}]},{"entries":[{"source":{"by_hand":0},"name":"Waist","work":{"shape":{"kind":"decrease","stitches":2,"place":"middle"}},"is_skipped":false,"is_corrected":false}]},{"entries":[{"source":{"rule":1},"name":"Widen","work":{"shape":{"kind":"increase","stitches":2,"place":"middle"}},"is_skipped":false,"is_corrected":false}]}]},"rules":[[1,{"name":"Widen","work":{"shape":{"kind":"increase","stitches":2,"place":"middle"}},"first_row":1,"stages":[{"gap":2,"times":2}]}]],"departures":{"skipped":[],"added":[]},"is_put_away":false,"next_rule_id":2}]],"in_hand":1,"next_id":2}
