{"pieces":[[2,{"name":"Left front","method":"flat_from_right_side","register":{"cast_on":44,"rows":[{"entries":[{"source":{"rule":1},"name":"Work in 2×2 rib","work":"reminder","is_skipped":false,"is_corrected":false}]},{"entries":[{"source":{"rule":1},"name":"Work in 2×2 rib","work":"reminder","is_skipped":false,"is_corrected":false}]},{"entries":[{"source":{"rule":1},"name":"Work in 2×2 rib","work":"reminder","is_skipped":false,"is_corrected":false}]},{"entries":[{"source":{"rule":1},"name":"Work in 2×2 rib","work":"reminder","is_skipped":false,"is_corrected":false}]},{"entries":[{"source":{"rule":1},"name":"Work in 2×2 rib","work":"reminder","is_skipped":false,"is_corrected":false}]},{"entries":[{"source":{"rule":1},"name":"Work in 2×2 rib","work":"reminder","is_skipped":false,"is_corrected":false}]},{"entries":[{"source":{"rule":1},"name":"Work in 2×2 rib","work":"reminder","is_skipped":false,"is_corrected":false}]},{"entries":[{"source":{"rule":1},"name":"Work in 2×2 rib","work":"reminder","is_skipped":false,"is_corrected":false}]},{"entries":[{"source":{"rule":1},"name":"Work in 2×2 rib","work":"reminder","is_skipped":false,"is_corrected":false}]},{"entries":[{"source":{"rule":1},"name":"Work in 2×2 rib","work":"reminder","is_skipped":false,"is_corrected":false}]},{"entries":[]},{"entries":[]},{"entries":[{"source":{"rule":7},"name":"Cable","work":{"cable":"left"},"is_skipped":false,"is_corrected":false}]},{"entries":[]},{"entries":[]},{"entries":[]},{"entries":[{"source":{"rule":2},"name":"Waist","work":{"shape":{"kind":"decrease","stitches":1,"place":"start"}},"is_skipped":false,"is_corrected":false}]},{"entries":[]},{"entries":[{"source":{"rule":7},"name":"Cable","work":{"cable":"left"},"is_skipped":false,"is_corrected":false}]},{"entries":[]},{"entries":[]},{"entries":[]},{"entries":[{"source":{"rule":2},"name":"Waist","work":{"shape":{"kind":"decrease","stitches":1,"place":"start"}},"is_skipped":false,"is_corrected":false}]},{"entries":[]},{"entries":[{"source":{"rule":7},"name":"Cable","work":{"cable":"left"},"is_skipped":false,"is_corrected":false}]},{"entries":[]},{"entries":[]},{"entries":[]},{"entries":[{"source":{"rule":2},"name":"Waist","work":{"shape":{"kind":"decrease","stitches":1,"place":"start"}},"is_skipped":false,"is_corrected":false}]},{"entries":[]},{"entries":[{"source":{"rule":7},"name":"Cable","work":{"cable":"left"},"is_skipped":false,"is_corrected":false}]},{"entries":[]},{"entries":[]},{"entries":[]},{"entries":[]},{"entries":[]},{"entries":[{"source":{"rule":7},"name":"Cable","work":{"cable":"left"},"is_skipped":false,"is_corrected":false}]},{"entries":[]},{"entries":[]},{"entries":[]},{"entries":[]},{"entries":[]},{"entries":[{"source":{"rule":3},"name":"Bust","work":{"shape":{"kind":"increase","stitches":1,"place":"start"}},"is_skipped":false,"is_corrected":false},{"source":{"rule":7},"name":"Cable","work":{"cable":"left"},"is_skipped":false,"is_corrected":false}]},{"entries":[]},{"entries":[]},{"entries":[]},{"entries":[]},{"entries":[]},{"entries":[{"source":{"rule":3},"name":"Bust","work":{"shape":{"kind":"increase","stitches":1,"place":"start"}},"is_skipped":false,"is_corrected":false},{"source":{"rule":7},"name":"Cable","work":{"cable":"left"},"is_skipped":false,"is_corrected":false}]},{"entries":[]},{"entries":[]},{"entries":[]},{"entries":[]},{"entries":[]},{"entries":[{"source":{"rule":3},"name":"Bust","work":{"shape":{"kind":"increase","stitches":1,"place":"start"}},"is_skipped":false,"is_corrected":false},{"source":{"rule":7},"name":"Cable","work":{"cable":"left"},"is_skipped":false,"is_corrected":false}]},{"entries":[]},{"entries":[]},{"entries":[]},{"entries":[]},{"entries":[]},{"entries":[{"source":{"rule":7},"name":"Cable","work":{"cable":"left"},"is_skipped":false,"is_corrected":false}]},{"entries":[]},{"entries":[]},{"entries":[]},{"entries":[]},{"entries":[]},{"entries":[{"source":{"rule":7},"name":"Cable","work":{"cable":"left"},"is_skipped":false,"is_corrected":false}]},{"entries":[]},{"entries":[]},{"entries":[]},{"entries":[{"source":{"rule":4},"name":"Underarm","work":{"shape":{"kind":"bind_off","stitches":5,"place":"start"}},"is_skipped":false,"is_corrected":false},{"source":{"rule":6},"name":"Neck","work":{"shape":{"kind":"decrease","stitches":1,"place":"end"}},"is_skipped":false,"is_corrected":false}]},{"entries":[]},{"entries":[{"source":{"rule":5},"name":"Armhole","work":{"shape":{"kind":"decrease","stitches":1,"place":"start"}},"is_skipped":false,"is_corrected":false},{"source":{"rule":6},"name":"Neck","work":{"shape":{"kind":"decrease","stitches":1,"place":"end"}},"is_skipped":false,"is_corrected":false},{"source":{"rule":7},"name":"Cable","work":{"cable":"left"},"is_skipped":false,"is_corrected":false}]},{"entries":[]},{"entries":[{"source":{"rule":5},"name":"Armhole","work":{"shape":{"kind":"decrease","stitches":1,"place":"start"}},"is_skipped":false,"is_corrected":false},{"source":{"rule":6},"name":"Neck","work":{"shape":{"kind":"decrease","stitches":1,"place":"end"}},"is_skipped":false,"is_corrected":false}]},{"entries":[]},{"entries":[{"source":{"rule":5},"name":"Armhole","work":{"shape":{"kind":"decrease","stitches":1,"place":"start"}},"is_skipped":false,"is_corrected":false},{"source":{"rule":6},"name":"Neck","work":{"shape":{"kind":"decrease","stitches":1,"place":"end"}},"is_skipped":false,"is_corrected":false}]},{"entries":[]}]},"rules":[[1,{"name":"Work in 2×2 rib","work":"reminder","first_row":1,"stages":[{"gap":1,"times":10}]}],[2,{"name":"Waist","work":{"shape":{"kind":"decrease","stitches":1,"place":"start"}},"first_row":17,"stages":[{"gap":6,"times":3}]}],[3,{"name":"Bust","work":{"shape":{"kind":"increase","stitches":1,"place":"start"}},"first_row":43,"stages":[{"gap":6,"times":3}]}],[4,{"name":"Underarm","work":{"shape":{"kind":"bind_off","stitches":5,"place":"start"}},"first_row":71,"stages":[{"gap":2,"times":1}]}],[5,{"name":"Armhole","work":{"shape":{"kind":"decrease","stitches":1,"place":"start"}},"first_row":73,"stages":[{"gap":2,"times":4},{"gap":4,"times":2}]}],[6,{"name":"Neck","work":{"shape":{"kind":"decrease","stitches":1,"place":"end"}},"first_row":71,"stages":[{"gap":2,"times":5},{"gap":4,"times":8}]}],[7,{"name":"Cable","work":{"cable":"left"},"first_row":13,"stages":[{"gap":6}]}],[8,{"name":"Shoulder","work":{"shape":{"kind":"bind_off","stitches":10,"place":"start"}},"first_row":117,"stages":[{"gap":2,"times":2}]}]],"departures":{"skipped":[],"added":[]},"is_put_away":false,"next_rule_id":9}]],"in_hand":2,"next_id":5}
