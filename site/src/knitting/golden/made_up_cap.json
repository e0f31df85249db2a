{"pieces":[[1,{"name":"Sleeve","method":"flat_from_right_side","register":{"cast_on":30,"rows":[{"entries":[{"source":{"rule":1},"name":"Cap","work":{"shape":{"kind":"decrease","stitches":1,"place":"each_end"}},"is_skipped":false,"is_corrected":false}]},{"entries":[{"source":{"rule":1},"name":"Cap","work":{"shape":{"kind":"decrease","stitches":1,"place":"each_end"}},"is_skipped":false,"is_corrected":false}]},{"entries":[{"source":{"rule":1},"name":"Cap","work":{"shape":{"kind":"decrease","stitches":1,"place":"each_end"}},"is_skipped":true,"is_corrected":true}]}]},"rules":[[1,{"stet_version":2,"name":"Cap","work":{"shape":{"kind":"decrease","stitches":1,"place":"each_end"}},"start":{"row":1},"stages":[{"gap":1}],"until":24}]],"departures":{"skipped":[],"added":[{"name":"Cap","work":{"shape":{"kind":"decrease","stitches":1,"place":"each_end"}}}]},"reached":{},"stopped":[],"is_put_away":false,"next_rule_id":2}]],"in_hand":1,"next_id":2}
