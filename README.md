# settle

Divides a fixed legal settlement among tenants by the months and severity of bad conditions.
