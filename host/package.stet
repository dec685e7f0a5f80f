stet 55

// This folder's programs belong to a host that imports the package, and setup.sh makes its project.
// This file keeps stet from building them as part of the package.
