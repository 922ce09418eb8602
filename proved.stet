// Has `stet prove` cover the laws in laws/. They aren't parts of sweeps.stet, since `stet add`
// would then prove them again for each importer, which takes half as long again.

import ./laws/saved_plans
import ./laws/spelling
