# Closing Sweep Planner

Plans ski patrollers' closing routes, so that every open run is cleared in a safe order.
