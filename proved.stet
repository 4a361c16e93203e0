// Lists the package's laws. Stet looks for a file of this name, and a release proves the modules
// that it imports, so a new file of laws needs a line here.

import ./age_laws
import ./dislike_laws
import ./new_category_laws
