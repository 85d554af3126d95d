Í¼¬«$T÷3É©˜4ÝeB?{8W…ß„Â‡À@BùÕ?ÜÉ