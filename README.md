# Property Portal Export Batches

An HTTP service that fits an agency's listings to each property portal's vocabulary, and exports
only the changes that the portal hasn't yet acknowledged.
