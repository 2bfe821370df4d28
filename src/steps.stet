// What a numerical method gives to step control.
import ./tank { Pools }

// Two answers for the end of a step. Their difference estimates its error.
pub data Step { third_order: Pools, second_order: Pools }
