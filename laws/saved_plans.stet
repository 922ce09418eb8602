// A plan reads back from JSON just as it was.

import json
import ../sweeps { Plan }

pub proof fn plan_reads_back_from_json(plan: Plan) {
  claim json.try_decode<Plan>(json.encode(plan)) == plan

  // `==` would let the balances and the held-back sweeps change their order.
  claim json.is_copy(json.try_decode<Plan>(json.encode(plan)), plan)
}
