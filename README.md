# shapes
A Stet package that learns a structural schema from example JSON documents.
