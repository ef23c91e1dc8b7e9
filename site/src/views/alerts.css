.unsaved { margin: 0; font-size: 0.875rem; scroll-margin: 0.75rem }
